// Values that several kinds of record have. Sizes and angles are exact decimals, so that two
// either match or don't.
import unicode
import server/owned

pub type Name = Text where 1 <= it.char_count() <= 100

// Compares names as a person reads them, whatever their case, the spaces around them, or the way
// that an umlaut was typed.
pub fn is_among(name: Name, others: [Text]) -> Bool {
  key = unicode.name_key(name)
  others.any(other => unicode.name_key(other) == key)
}

// A tooth's size: the pitch diameter over the tooth count, in millimeters.
pub type Module = Decimal(4) where 0 < it <= 100

// A tooth's pressure angle, in degrees.
pub type Angle = Decimal(4) where 0 < it < 90

pub type Millimeters = Decimal(4)

// A blank's outside diameter.
pub type Diameter = Millimeters where 0 < it <= 20_000

// Reads a list's `after` and `limit` from the query string.
pub type Paging = owned.Wanted<300>
