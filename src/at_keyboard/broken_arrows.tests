// Arrows that a slow link breaks into pieces, and the keys that look like those pieces.
import extra/term_ui as ui
import ../app { App }
import ../helpers/keyboard { first_turn, render, type_keys }

// She's on his belly, where a step can be taken in any direction.
fn in_the_open() -> App {
  var shown = first_turn()
  _ = type_keys(edit shown, "k".repeat(8))
  shown
}

// Returns each way to cut this text into two or more pieces.
fn splits(whole: Str) -> List<List<Text>> {
  var found = List<List<Text>>()
  for at in 1..whole.size {
    first: List<Text> = [whole[..at]]
    found.push(first + [copy whole[at..]])
    for rest in splits(whole[at..]) { found.push(first + rest) }
  }

  found
}

test "wherever any arrow is broken, and whatever is on the screen, it changes nothing in the den" {
  set_time_limit(120s)
  var start = in_the_open()
  _ = type_keys(edit start, each("", "?", "q", "p"))
  opening = "\x1b" + each("[", "O") + each("", "2", "1;2")
  for letter in "ABCDabcd".chars {
    for pieces in splits("{opening}{letter}") {
      // Each call ends as a long pause does, so what's been sent so far is read as it stands.
      var shown = copy start
      for piece in pieces { _ = type_keys(edit shown, piece) }
      expect shown.game == start.game
    }
  }
}

test "the last letter of a broken arrow doesn't close a page, or wake her" {
  var shown = first_turn()
  before = type_keys(edit shown, each("?", "kq", "z"))
  _ = type_keys(edit shown, each("\x1b[", "\x1bO", "\x1b[1;2"))
  expect type_keys(edit shown, each("A", "B", "C", "D", "a", "b", "c", "d")) == before
}

test "an arrow is lost even if it began while the terminal was too small" {
  var shown = in_the_open(), session = ui.Session.new((40, 10))
  session.send_keys("\x1b[")
  _ = render(edit session, edit shown)
  _ = type_keys(edit shown, "A")
  expect shown.game == in_the_open().game
}

// The rule in README.md, which looks back over all that has been sent.
fn is_ignored(sent: Str, key: Str) -> Bool {
  var before = copy sent
  while before.bytes.last() is some('0'..='9' | ';') { _ = before.pop() }
  ["A", "B", "C", "D", "a", "b", "c", "d"].has(key) and before.bytes.last() is some('[' | 'O')
}

// Keys, whole sequences and the beginnings of sequences, including some that only look like them.
const strokes: List<Text> = [
  "", "[", "O", "\x1b", "\x1b[", "\x1bO", "\x1b[1;", "0", "9", ";", ":", "o", "A", "d", "B", "k",
  "\x1b[B", "\x1b[1;5A", "\x1b[99x", "\x1ba", "\x1b1", "\x0f", "\x1b[I",
]

test "only a letter that may end an arrow is ignored, and every other key works as usual" {
  set_time_limit(120s)
  (start, first) = (in_the_open(), each(strokes))
  for second in strokes {
    for third in ["A", "d", "S", "h", "\x1b[1;2D"] {
      var shown = copy start, expected = copy start, sent = ""
      for key in [first[..], second, third] {
        _ = type_keys(edit shown, key)

        // x does nothing, but comes between each key and the next.
        if not is_ignored(sent, key) { _ = type_keys(edit expected, "x" + key) }
        sent.add(key)
      }

      expect shown.game == expected.game
    }
  }
}
