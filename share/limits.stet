// What a bridge can carry. Weights are whole pounds, and lengths whole inches.
import fields

pub const max_limits = 40

pub type Pounds = Int where 0 <= it <= 10_000_000, "Enter whole pounds, from 0 to 10,000,000."
pub type Inches = Int where 0 <= it <= 2_400_000

// How a bridge has to be crossed, from the mildest to the strictest. Alone includes slowly.
pub type Condition = normal | slow | alone | barred

pub fn Condition.is_stricter_than(self, other: Condition) -> Bool { Int(self) > Int(other) }

claim Condition.slow.is_stricter_than(:normal)
  and Condition.alone.is_stricter_than(:slow)
  and Condition.barred.is_stricter_than(:alone)

// The most that any axles `within` this length may weigh together, for each way of crossing.
pub data Limit { within: Inches, normal: Pounds, slow: Pounds, alone: Pounds }
  where normal <= slow <= alone, "Allow at least as much slowly as normally, and alone as slowly."

pub Limit is fields.Fields

// A bridge's limits. One covers its whole `length`, so any run that fits on the bridge has a limit.
pub data Rating { length: Inches, limits: List<Limit> }
  where limits.size <= max_limits, "A bridge can have up to 40 limits.",
    limits.any(limit => limit.within >= length), "The longest limit has to cover the whole bridge."
