// Values that several kinds of record have. Sizes and angles are exact decimals, so that two
// either match or don't.
import server/owned

// A tooth's size: the pitch diameter over the tooth count, in millimeters.
pub type Module = Decimal(4) where 0 < it <= 100

// A tooth's pressure angle, in degrees.
pub type Angle = Decimal(4) where 0 < it < 90

pub type Millimeters = Decimal(4)

// A blank's outside diameter.
pub type Diameter = Millimeters where 0 < it <= 20_000

// Reads a list's `after` and `limit` from the query string.
pub type Paging = owned.Wanted<300>
