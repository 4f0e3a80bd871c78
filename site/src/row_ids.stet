// The id of a row that's added to a form: an axle, a leg or a limit.
//
// A form tells its rows apart by their ids, so a new row can't have one that another has ever had,
// even in a draft from before a reload or in another engineer's form. That's why it's random, and
// not counted. The rows that a form starts with have their position or their length as their id, so
// this is negative.
pub fn new_row_id() -> Int { -1 - Random.below(1 << 50) }
