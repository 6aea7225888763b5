// Heights and flows are exact, to the millimetre and to the litre a second. Their ranges are wider
// than any river's, and are the ones in which the C module's arithmetic can't overflow.

pub type Metres = Decimal(3)
pub type CubicMetresPerSecond = Decimal(3)

pub const max_flow: CubicMetresPerSecond = 100_000_000

pub type Height = Metres where -10_000 <= it <= 10_000
pub type Shift = Metres where -10_000 <= it <= 10_000
pub type Flow = CubicMetresPerSecond where 0 <= it <= max_flow

// A height at which a table is looked up, which a correction may have moved.
pub type Level = Metres where -20_000 <= it <= 20_000
