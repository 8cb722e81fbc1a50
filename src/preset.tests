import ./sound { Route }

fn with_first_knobs(values: [sound.Value]) -> Preset {
  var rich = Sound {}
  for at, value in values {
    rich.knobs[at] = Knob { value, curve: :stepped, slew_ms: 40 }
  }

  Preset { sound: rich }
}

test "only the knob that was turned loses its precision" {
  saved = with_first_knobs([1001, 2002])
  var found = saved.sound.reduced()
  found.values[1] = 100
  expect saved.folded(saved.sound.reduced(), found) == with_first_knobs([1001, 12_900])
}

test "in a stale companion, only the knobs that were turned count" {
  stale = with_first_knobs([1001, 1001, 1001]).sound.reduced()
  var found = copy stale
  found.values[1] = 100
  found.values[2] = 70  // This is where the interrupted save put it too.
  expect with_first_knobs([9001, 9001, 9001]).folded(stale, found)
    == with_first_knobs([9001, 12_900, 9001])
}

test "an ambiguous route is listed whole, and stays listed through later edits" {
  vibrato = Route { source: :lfo, target: :pitch, depth: 301, via: :wheel }
  wobble = Route { source: :lfo, target: :cutoff, depth: 260 }
  var saved = Preset { sound: Sound {} }
  saved.sound.routes[2] = vibrato
  var found = Patch {}
  found.routes[2] = coarse_route(wobble)

  rewired = saved.folded(saved.sound.reduced(), found)
  expect rewired.ambiguities
    == [Ambiguity { slot: 2, reason: :rewired, rich: vibrato, edited: wobble }]
  expect rewired.folded(found, Patch {}).ambiguities == rewired.ambiguities
}

test "with no crash, the old firmware gets back just what it saved" (rich: Sound, found: Patch) {
  expect Preset { sound: rich }.folded(rich.reduced(), found).sound.reduced() == found
}
