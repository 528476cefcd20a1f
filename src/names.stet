// The names that people type, and when one is refused.
import error
import unicode

pub type Name = Text where 1 <= it.char_count() <= 100

// This isn't part of the type, because a stored name may be blank and has to stay.
pub fn check_not_blank(name: Name) {
  if key_of(name).is_empty() {
    fail error.with_field(error.bad_request("must have a visible character"), "name")
  }
}

// No two of one kind may have names that read the same.
pub type Equipment = cutter | machine

// Fails if the name is blank, or else if another of its kind has it.
pub fn check_available<E>(kind: Equipment, name: Name, load_others: fn() -> List<Text> fails E) {
  check_not_blank(name)
  key = key_of(name)
  if load_others().any(other => key_of(other) == key) {
    fail error.conflict("Another {kind} has that name.", code: "name_taken")
  }
}

// A name as a person reads it, whatever its case, the kind and number of its spaces, any invisible
// characters, or the way that an umlaut was typed.
fn key_of(name: Str) -> Text {
  var visible = ""
  for c in name.chars {
    if c.is_space() {
      if not visible.ends_with(" ") { visible.push(' ') }
    } else if not is_invisible(c) {
      visible.push_char(c)
    }
  }

  unicode.name_key(visible)
}

fn is_invisible(c: Char) -> Bool {
  unicode.is_default_ignorable(c) or unicode.category(c) is :control | :format
}
