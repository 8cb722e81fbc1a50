test coarse_value {
  0      => 0
  127    => 0
  128    => 1
  16_383 => 127
}

test coarse_depth {
  -8191 => -63
  -127  => 0
  127   => 0
  8191  => 63
}

test "the old firmware sees the first four slots, without their hidden settings" {
  var rich = Sound {}
  rich.routes[3] = Route { source: :lfo, target: :cutoff, depth: 3000, via: :wheel }
  rich.routes[4] = Route { source: :pedal, target: :volume, depth: 8000 }
  expect rich.reduced().routes
    == [none, none, none, patch.Route { source: :lfo, target: :cutoff, depth: 23 }]
}

test "a patch is the same after a visit to the new firmware" (original: Patch) {
  expect Sound.from_patch(original).reduced() == original
}
