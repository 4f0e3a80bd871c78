// A bridge's limits as an engineer enters them. They may not make sense yet, unlike a Rating's.
import calls
import ./length { Length }
import ./limits { Limit, Pounds, Rating, max_limits }

// The id lets a form merge two engineers' changes row by row.
pub data LimitEntry { key id: Int, within: Length, normal: Pounds, slow: Pounds, alone: Pounds }

pub data RatingEntry { length: Length, rows: List<LimitEntry> }

pub fn RatingEntry.new(rating: Rating) -> RatingEntry {
  rows = rating.limits.map(limit => {
    Limit { within, normal, slow, alone } = limit
    LimitEntry { id: within, within: Length { inches: within }, normal, slow, alone }
  })

  RatingEntry { length: Length { inches: rating.length }, rows }
}

pub type Percent = Int where 0 <= it <= 100

// Lowers every weight, rounding down.
pub fn RatingEntry.cut_by(self, percent: Percent) -> RatingEntry {
  kept = 100 - percent
  rows = @rows.map(row => LimitEntry {
    ..row,
    normal: row.normal * kept / 100,
    slow: row.slow * kept / 100,
    alone: row.alone * kept / 100,
  })

  RatingEntry { length: @length, rows }
}

// Returns the limits from the shortest length to the longest, or fails with what to correct.
pub fn RatingEntry.to_rating(self) -> Rating {
  if @rows.size > max_limits {
    fail calls.invalid("A bridge can have up to {max_limits} limits.")
  }

  if @length.inches == 0 { fail calls.invalid("A bridge has to be at least 1 in long.") }

  var checked = List<Limit>()
  for row in @rows {
    if checked.any(limit => limit.within == row.within.inches) {
      fail calls.invalid("There are two limits for {row.within}. Remove one of them.")
    }

    checked.push(row.to_limit())
  }

  checked.sort_by(limit => limit.within)
  if not checked.any(limit => limit.within >= @length.inches) {
    fail calls.invalid("Add a limit for {@length} or more, so that the whole bridge is covered.")
  }

  Rating { length: @length.inches, limits: checked }
}

fn LimitEntry.to_limit(self) -> Limit {
  if @slow < @normal {
    fail calls.invalid("Within {@within}, the slow limit can't be below the normal one.")
  }

  if @alone < @slow {
    fail calls.invalid("Within {@within}, the alone limit can't be below the slow one.")
  }

  Limit { within: @within.inches, normal: @normal, slow: @slow, alone: @alone }
}
