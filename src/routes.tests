const vibrato = Route { source: :lfo, target: :pitch, depth: 301, via: :wheel }
const deep_vibrato = Route { source: :lfo, target: :pitch, depth: 5001, via: :pedal }
const sweep = Route { source: :envelope, target: :cutoff, depth: -4001, curve: :exponential }
const swell = Route { source: :pedal, target: :volume, depth: 7001, curve: :logarithmic }
const growl = Route { source: :wheel, target: :drive, depth: 1300 }

type Slots = [Route?; slot_count]

data Outcome { routes: Slots, listed: List<(Int, Reason)> = [] }

// The old firmware is given `base`, or else `rich`, and leaves `found`. It sees both reduced.
fn merged(rich: Slots, found: Slots, base: Slots? = none, hidden: Route? = none) -> Outcome {
  var merge = Merge {
    rich: [none; sound.slot_count],
    base: [none; slot_count],
    found: [none; slot_count],
  }

  merge.rich[sound.slot_count - 1] = hidden
  for slot in 0..slot_count {
    merge.rich[slot] = rich[slot]
    merge.base[slot] = coarse_route((base else rich)[slot])
    merge.found[slot] = coarse_route(found[slot])
  }

  var outcome = Outcome { routes: rich }
  for slot in 0..slot_count {
    outcome.routes[slot] = merge.route(slot)
    if merge.ambiguity(slot) is some(listed) { outcome.listed.push((slot, listed.reason)) }
  }

  outcome
}

test "a new depth keeps the route's hidden settings" {
  expect merged([vibrato, sweep, none, none], [Route { ..vibrato, depth: 1280 }, sweep, none, none])
    == Outcome { routes: [Route { ..vibrato, depth: 1300 }, sweep, none, none] }
}

test "routes that are added, removed, swapped or shifted aren't ambiguous" {
  cases: List<Slots> = [
    [vibrato, sweep, swell, growl],
    [vibrato, none, swell, none],
    [sweep, vibrato, swell, none],
    [sweep, swell, none, none],
    [growl, vibrato, sweep, swell],
    [none, none, none, none],
  ]
  for found in cases {
    expect merged([vibrato, sweep, swell, none], found) == Outcome { routes: found }
  }
}

test "a route that's moved and given a new depth keeps its hidden settings" {
  found: Slots = [none, none, Route { ..sweep, depth: 130 }, none]
  expect merged([sweep, none, none, none], found) == Outcome { routes: found }
}

test "a rewired route plays as the old firmware left it, and is listed" {
  plain = Route { source: :lfo, target: :shape, depth: 260 }
  expect merged([vibrato, none, none, none], [plain, none, none, none])
    == Outcome { routes: [plain, none, none, none], listed: [(0, :rewired)] }
}

test "a route that's rewired and shifted is listed too" {
  plain = Route { source: :pedal, target: :drive, depth: 260 }
  expect merged([vibrato, sweep, swell, none], [sweep, plain, none, none])
    == Outcome { routes: [sweep, plain, none, none], listed: [(1, :rewired), (2, :rewired)] }
}

const tremolo = Route { source: :lfo, target: :volume, depth: 5001, via: :pedal }

test "a route that's given the ends of one that's removed is listed" {
  retargeted = Route { ..tremolo, depth: 260 }
  expect merged([vibrato, tremolo, none, none], [retargeted, none, none, none])
    == Outcome { routes: [retargeted, none, none, none], listed: [(0, :rewired)] }

  // With the other's depth too, it's that route, shifted.
  expect merged([vibrato, tremolo, none, none], [tremolo, none, none, none])
    == Outcome { routes: [tremolo, none, none, none] }
}

test "two routes that trade targets and keep their depths are both listed" {
  found: Slots = [Route { ..tremolo, depth: 260 }, Route { ..vibrato, depth: 5070 }, none, none]
  expect merged([vibrato, tremolo, none, none], found)
    == Outcome { routes: found, listed: [(0, :rewired), (1, :rewired)] }
}

test "when one of two twins is left in the other's slot, its depth says which is likelier" {
  expect merged([vibrato, deep_vibrato, none, none], [deep_vibrato, none, none, none])
    == Outcome { routes: [deep_vibrato, none, none, none], listed: [(0, :twins), (1, :twins)] }
}

test "removing one of two routes that look the same is listed" {
  lookalike = Route { ..vibrato, via: :pedal }
  expect merged([vibrato, lookalike, none, none], [vibrato, none, none, none])
    == Outcome { routes: [vibrato, none, none, none], listed: [(1, :twins)] }
}

test "a new depth for just one twin isn't ambiguous" {
  found: Slots = [vibrato, Route { ..deep_vibrato, depth: 2600 }, none, none]
  expect merged([vibrato, deep_vibrato, none, none], found) == Outcome { routes: found }
}

test "a new route that doubles an unseen one is listed" {
  expect merged([none; 4], [growl, none, none, none], hidden: growl)
    == Outcome { routes: [growl, none, none, none], listed: [(0, :doubled)] }
  expect merged([none, growl, none, none], [growl, none, none, none], base: [none; 4])
    == Outcome { routes: [growl, growl, none, none], listed: [(0, :doubled)] }
}

test "an edit to a stale route leaves the newer one, and other edits still go in" {
  stale: Slots = [vibrato, sweep, none, none]
  expect merged([swell, sweep, none, none], [deep_vibrato, none, growl, none], base: stale)
    == Outcome { routes: [swell, none, growl, none], listed: [(0, :conflict)] }
}

test "moving a stale route doesn't bring it back" {
  expect merged([none; 4], [none, none, vibrato, none], base: [vibrato, none, none, none])
    == Outcome { routes: [none; 4], listed: [(2, :conflict)] }
}

test "a shift that meets a stale slot is held back whole" {
  rich: Slots = [vibrato, sweep, growl, none]
  expect merged(rich, [sweep, swell, none, none], base: [vibrato, sweep, swell, none])
    == Outcome { routes: rich, listed: [(0, :conflict), (1, :conflict), (2, :conflict)] }
}

test "the same change under both firmwares isn't a conflict" {
  rich: Slots = [swell, none, none, none]
  expect merged(rich, rich, base: [vibrato, none, none, none]) == Outcome { routes: rich }
}
