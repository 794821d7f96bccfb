// The working week. Days are counted from 0.

pub const days = 4
pub const questions_per_day = 4

const day_names: [Str; days] = ["Monday", "Tuesday", "Wednesday", "Thursday"]

pub fn day_name(day: Int) -> Str { day_names[day] }
