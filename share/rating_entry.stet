// A bridge's limits as an engineer enters them. They may not make sense yet, unlike a Rating's.
import calls
import ./crossing_rules { is_lowered }
import ./length { Length }
import ./limits { Limit, Pounds, Rating, max_limits }

// The id lets a form merge two engineers' changes row by row.
pub data LimitEntry { key id: Int, within: Length, normal: Pounds, slow: Pounds, alone: Pounds }

pub data RatingEntry { length: Length, rows: List<LimitEntry> }

// The rating has the length and the limits that were entered, and no others, in any order.
pub spec fn RatingEntry.describes(self, rating: Rating) -> Bool {
  rating.length == @length.inches
    and rating.limits.size == @rows.size
    and (every row in @rows {
      any limit in rating.limits { row.describes(limit) }
    })
    and (every limit in rating.limits {
      any row in @rows { row.describes(limit) }
    })
}

spec fn LimitEntry.describes(self, limit: Limit) -> Bool {
  limit.within == @within.inches
    and limit.normal == @normal
    and limit.slow == @slow
    and limit.alone == @alone
}

// What NOTES.md asks of a bridge's limits.
pub spec fn RatingEntry.makes_sense(self) -> Bool {
  @length.inches > 0
    and @rows.size <= 40
    and (every row in @rows { row.normal <= row.slow <= row.alone })
    and (every j, row in @rows {
      every i in 0..j { @rows[i].within.inches != row.within.inches }
    })
    and (any row in @rows { row.within.inches >= @length.inches })
}

pub fn RatingEntry.new(rating: Rating) -> RatingEntry {
  claim result.describes(rating)

  rows = rating.limits.map(limit => {
    Limit { within, normal, slow, alone } = limit
    LimitEntry { id: within, within: Length { inches: within }, normal, slow, alone }
  })

  RatingEntry { length: Length { inches: rating.length }, rows }
}

pub type Percent = Int where 0 <= it <= 100

// Lowers every weight, rounding down.
pub fn RatingEntry.cut_by(self, percent: Percent) -> RatingEntry {
  claim result.length == @length and result.rows.size == @rows.size
  claim every i, row in @rows {
    result.rows[i].within == row.within
      and is_cut(row.normal, percent, result.rows[i].normal)
      and is_cut(row.slow, percent, result.rows[i].slow)
      and is_cut(row.alone, percent, result.rows[i].alone)
  }

  kept = 100 - percent
  rows = @rows.map(row => LimitEntry {
    ..row,
    normal: row.normal * kept / 100,
    slow: row.slow * kept / 100,
    alone: row.alone * kept / 100,
  })

  RatingEntry { length: @length, rows }
}

// At least that share of the weight has come off, and less than a pound more.
spec fn is_cut(was: Int, percent: Int, now: Int) -> Bool {
  was * percent <= (was - now) * 100 < was * percent + 100
}

// A cut is a lowering, so by `lowering_never_loosens` it makes no crossing milder.
pub proof fn a_cut_is_a_lowering(
  entry: RatingEntry,
  percent: Percent,
  before: Rating,
  after: Rating,
) {
  require entry.describes(before) and entry.cut_by(percent).describes(after)
  claim is_lowered(before, after)
}

// Returns the limits from the shortest length to the longest, or fails with what to correct.
pub fn RatingEntry.to_rating(self) -> Rating {
  claim succeeds == @makes_sense()
  claim if succeeds { @describes(result) }
  claim if succeeds {
    every i in 1..result.limits.size { result.limits[i - 1].within <= result.limits[i].within }
  }

  if @rows.size > max_limits {
    fail calls.invalid("A bridge can have up to {max_limits} limits.")
  }

  if @length.inches == 0 { fail calls.invalid("A bridge has to be at least 1 in long.") }

  var checked = List<Limit>()
  for row in @rows {
    if checked.any(limit => limit.within == row.within.inches) {
      fail calls.invalid("There are two limits for {row.within}. Remove one of them.")
    }

    checked.push(row.to_limit())
  }

  checked.sort_by(limit => limit.within)
  if not checked.any(limit => limit.within >= @length.inches) {
    fail calls.invalid("Add a limit for {@length} or more, so that the whole bridge is covered.")
  }

  Rating { length: @length.inches, limits: checked }
}

fn LimitEntry.to_limit(self) -> Limit {
  if @slow < @normal {
    fail calls.invalid("Within {@within}, the slow limit can't be below the normal one.")
  }

  if @alone < @slow {
    fail calls.invalid("Within {@within}, the alone limit can't be below the slow one.")
  }

  Limit { within: @within.inches, normal: @normal, slow: @slow, alone: @alone }
}
