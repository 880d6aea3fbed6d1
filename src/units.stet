// The quantities that the service works in. They're exact decimals, so adding them never rounds.

// The octave bands, by their middle pitch. Every list of six values is in this order.
pub const band_count = 6
pub const band_hz: [Int; band_count] = [125, 250, 500, 1000, 2000, 4000]

pub type Band = Int where 0 <= it < band_count

pub fn by_band<T: Owned>(value_in: fn(Band) -> T) -> [T; band_count] {
  [value_in(0), value_in(1), value_in(2), value_in(3), value_in(4), value_in(5)]
}

pub type Fraction = Decimal(3)
pub type Seconds = Decimal(3)
pub type Meters = Decimal(2)
pub type SquareMeters = Decimal(4)
pub type CubicMeters = Decimal(3)

// Absorption, as the square meters of open window that would absorb as much. An area times a
// Fraction has exactly these places.
pub type Sabins = Decimal(7)

// All prices and budgets are in one currency, which the service doesn't name.
pub type Money = Decimal(2)
