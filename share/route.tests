import ./place { RoadName, milepost }

pub fn stretch(road: RoadName, from: Str, to: Str) -> Leg {
  :stretch(Frozen.of(Stretch { road: Road(road), from: milepost(from), to: milepost(to) }))
}

pub fn singles(ids: [Text]) -> List<Leg> { ids.map(id => Leg.bridge(id)) }
