// Says in words how one set of limits differs from the one before.
import ../../share/length { feet_and_inches }
import ../../share/limits { Limit, Rating }

pub fn between(before: Rating, after: Rating) -> List<Text> {
  var lines = List<Text>()
  if before.length != after.length {
    lines.push("Length: {feet_and_inches(before.length)} → {feet_and_inches(after.length)}")
  }

  for limit in after.limits {
    match before.limits.first_where(other => other.within == limit.within) {
      some(was) => if was != limit { lines.push("{heading(limit)}: {changes(was, limit)}") }
      none => lines.push("{heading(limit)}: added, at {all_weights(limit)}")
    }
  }

  for was in before.limits {
    is_kept = after.limits.any(limit => limit.within == was.within)
    if not is_kept {
      lines.push("{heading(was)}: removed, was {all_weights(was)}")
    }
  }

  lines
}

fn heading(limit: Limit) -> Text {
  if limit.within == 0 { "One axle" } else { "Within {feet_and_inches(limit.within)}" }
}

fn all_weights(limit: Limit) -> Text {
  "{limit.normal.with_commas()} / {limit.slow.with_commas()} / {limit.alone.with_commas()} lb"
}

fn changes(was: Limit, now: Limit) -> Text {
  parts = [
    change("normal", was.normal, now.normal),
    change("slowly", was.slow, now.slow),
    change("alone", was.alone, now.alone),
  ]
  parts.filter_map(part => part).join(", ")
}

fn change(name: Str, was: Int, now: Int) -> Text? {
  if was == now { none } else { "{name} {was.with_commas()} → {now.with_commas()} lb" }
}
