// A Session runs the view with no terminal.

// Types these keys, and returns the text on the screen.
fn type_keys(edit app: App, keys: Str) -> Text {
  var session = ui.Session.new((80, 24))
  session.send_keys(keys)
  frame = session.render((edit provider) => with ui.View = edit provider { show(edit app) })
  frame.text()
}

fn screen_after(keys: Str) -> Text {
  var app = App.new(1)
  type_keys(edit app, keys)
}

test "arrows, hjkl and wasd all walk" {
  screen = screen_after(each("\x1b[A\x1b[D\x1b[D\x1b[C", "khhl", "waad"))
  expect screen.contains("~@==") and screen.contains("()")
}

test "a refusal is explained" { expect screen_after("j").contains("frozen hard") }

test "the bear's face is drawn" { expect screen_after("").contains("░░╰╯░░░░░░╰╯░░") }

test "a stir marks the floor that he'll cover, and the cells that he'll leave" {
  to_west_crack = "kkk" + "h".repeat(15) + "kkkkkk"
  calm = screen_after(to_west_crack)
  expect not calm.contains("!!") and not calm.contains("//")
  stirring = screen_after(to_west_crack + " ")
  expect stirring.contains("!!") and stirring.contains("//") and stirring.contains("@%")
}

test "the caches show their numbers through the bear" { expect screen_after("").count("12") == 4 }
