// Spots the last letter of an arrow key whose bytes arrived apart, as they can on a slow link.
import extra/tui { Event }

// `has_begun` is whether the input so far ends in [ or O, and then only digits and semicolons.
pub type Watcher { has_begun: Bool = false }

pub fn Watcher.new() -> Watcher { Watcher {} }

// Takes each event in turn, and returns whether it's a letter that may be the end of an arrow.
pub fn Watcher.is_stray(edit self, event: Event) -> Bool {
  is_stray = @has_begun and event is :key(:char('A'..='D' | 'a'..='d'), :plain)
  match event {
    :key(:char(typed), :plain) => @follow(typed)
    // Esc and one more byte are read as Alt, and a longer beginning as unknown.
    :key(:char('[' | 'O'), :alt) => @has_begun = true
    :unknown(bytes) => for byte in bytes { @follow(Char(byte)) }
    else => @has_begun = false
  }

  is_stray
}

fn Watcher.follow(edit self, typed: Char) {
  @has_begun = typed is '[' | 'O' or (@has_begun and typed is '0'..='9' | ';')
}
