// What time is worth to a ship.

// What an hour of waiting costs, in cents, up to ten million dollars.
pub type HourlyCost = Int where 0 <= it <= 1_000_000_000
