// Values that several kinds of record have. Sizes and angles are exact decimals, so that two
// either match or don't.
import server/owned

pub type Name = Text where 1 <= it.char_count() <= 100

// A tooth's size: the pitch diameter over the tooth count, in millimeters.
pub type Module = Decimal(4) where 0 < it <= 100

// A tooth's pressure angle, in degrees.
pub type Angle = Decimal(4) where 0 < it < 90

// A blank's outside diameter, in millimeters.
pub type Diameter = Decimal(4) where 0 < it <= 20_000

// Reads a list's `after` and `limit` from the query string.
pub type Paging = owned.Wanted<300>
