// Values that several kinds of record have. Sizes and angles are exact decimals, so that two
// either match or don't.
import error
import unicode
import server/owned

pub type Name = Text where 1 <= it.char_count() <= 100

// This isn't part of the type, because a stored name may be blank and has to stay.
pub fn check_not_blank(name: Name) {
  if key_of(name).is_empty() {
    fail error.with_field(error.bad_request("must have a visible character"), "name")
  }
}

pub fn is_among(name: Name, others: [Text]) -> Bool {
  key = key_of(name)
  others.any(other => key_of(other) == key)
}

// A name as a person reads it, whatever its case, the kind and number of its spaces, any invisible
// characters, or the way that an umlaut was typed.
fn key_of(name: Str) -> Text {
  var visible = ""
  for c in name.chars {
    if c.is_space() {
      if not visible.ends_with(" ") { visible.push(' ') }
    } else if not is_invisible(c) {
      visible.push_char(c)
    }
  }

  unicode.name_key(visible)
}

fn is_invisible(c: Char) -> Bool {
  unicode.is_default_ignorable(c) or unicode.category(c) is :control | :format
}

// A tooth's size: the pitch diameter over the tooth count, in millimeters.
pub type Module = Decimal(4) where 0 < it <= 100

// A tooth's pressure angle, in degrees.
pub type Angle = Decimal(4) where 0 < it < 90

pub type Millimeters = Decimal(4)

// A blank's outside diameter.
pub type Diameter = Millimeters where 0 < it <= 20_000

// Reads a list's `after` and `limit` from the query string.
pub type Paging = owned.Wanted<300>
