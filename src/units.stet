// The quantities that tables, requests and replies are written in. They are exact decimals, and
// their ranges are far beyond any real farm's.

pub type Liters = Decimal(3)
pub type Milliliters = Decimal(3)
pub type MgPerL = Decimal(3)

pub type Volume = Liters where 0 < it <= 1_000_000
pub type VolumeOrZero = Liters where 0 <= it <= 1_000_000

// A liter of water weighs a million milligrams.
pub type Strength = MgPerL where 0 <= it <= 1_000_000

pub type Name = Text where 1 <= it.size <= 32, "must be 1 to 32 bytes long"

// Sums are worked out in microliters, which are the units of a pulse's Milliliters.
pub fn microliters(volume: Liters) -> Int { volume.units * 1000 }
