// The few settings of a contest that adding up its entries depends on.

// How many times a station may be worked in one slot.
pub type Limit = Int where it >= 1

// What the score is multiplied by, such as 1.5 for low power. Its `units` are hundredths.
pub type Factor = Decimal(2) where 1 <= it <= 100

pub data Terms { limit: Limit, has_multipliers: Bool, factor: Factor = 1 }
