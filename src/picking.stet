// The bridges that a hauler is offered under "Add a bridge", and their order.
part of bridges

import text_search
import unicode
import ../share/place { road_key }
import ./terms

const max_suggestions = 20

pub data Suggestions { bridges: List<RatedBridge>, has_more: Bool }

// Suggests the bridge with the number that was typed, then those with that name, and then those
// that have every word of it. It leaves out any that are on the route already.
export query search(_user: User, db: State, typed: Text, route: List<Text>) -> Suggestions {
  // Enter picks the first, so that's never another bridge than the one that was asked for.
  claim succeeds and every id: Text {
    if db.bridges.row(id) is some(bridge) and not route.has(id) {
      is_numbered = result.bridges.first() is some(first) and is_spelled(first.label.number, typed)
      is_named = result.bridges.first() is some(first) and is_spelled(first.label.name, typed)
      (if is_spelled(bridge.number, typed) { is_numbered })
        and (if is_spelled(bridge.name, typed) { is_numbered or is_named })
    }
  }

  matches = matches_for(db, typed, Set.of(route))
  Suggestions {
    bridges: matches.first_items(max_suggestions).map(it => rated(db, it.id)),
    has_more: matches.size > max_suggestions,
  }
}

// How a bridge matches what was typed, from the best way to the worst.
type Fit = by_number | by_name | by_words

data Match { id: Text, fit: Fit }

// Gives the best first, and otherwise the oldest.
fn matches_for(db: State, typed: Str, chosen: Set<Text>) -> List<Match> {
  claim every it in result {
    db.bridges.row(it.id) is some(bridge) and is_fit(it.fit, bridge, typed)
  }

  claim every id: Text {
    if db.bridges.row(id) is some(bridge)
        and not chosen.has(id)
        and not is_fit(:by_words, bridge, typed) {
      any it in result { it.id == id }
    }
  }

  claim every it in result { Int(result[0].fit) <= Int(it.fit) }

  words = typed.first_bytes(200).words().list().map(word => (word, road_key(word)))
  whole = unicode.name_key(typed)
  ids = db.bridges.all().keys().filter(id => not chosen.has(id))
  ids.filter_map(id => match_at(db, id, whole, words)).sorted_by(it => Int(it.fit))
}

// `whole` is the key of all that was typed, and `words` has each word with its key as a road.
fn match_at(db: State, id: Text, whole: Str, words: [(Str, Text)]) -> Match? {
  claim if db.bridges.row(id) is some(bridge) {
    (if result is some(it) { it.id == id })
      and (result?.fit == some(:by_number)) == (unicode.name_key(bridge.number) == whole)
      and (result?.fit is some(:by_number | :by_name))
        == (unicode.name_key(bridge.number) == whole or unicode.name_key(bridge.name) == whole)
  }

  BridgeLabel { number, name, place } = terms.read_bridge(db, id, bridge => bridge.label())
  if unicode.name_key(number) == whole { return Match { id, fit: :by_number } }
  if unicode.name_key(name) == whole { return Match { id, fit: :by_name } }
  has_every_word = words.all(((word, as_road)) => {
    text_search.contains("{name} {number} {place.road}", word) or place.road.key.contains(as_road)
  })

  if has_every_word { Match { id, fit: :by_words } } else { none }
}

spec fn is_fit(fit: Fit, bridge: Bridge, typed: Str) -> Bool {
  match fit {
    :by_number => is_spelled(bridge.number, typed)
    :by_name => is_spelled(bridge.name, typed) and not is_spelled(bridge.number, typed)
    :by_words => not is_spelled(bridge.name, typed) and not is_spelled(bridge.number, typed)
  }
}

// It ignores capitals, and spaces at either end.
spec fn is_spelled(text: Str, typed: Str) -> Bool {
  unicode.name_key(text) == unicode.name_key(typed)
}
