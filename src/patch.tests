import codec

fn sample() -> Patch {
  var patch = Patch {}
  patch.values[Int(Control.cutoff)] = 70
  patch.values[Int(Control.volume)] = 127
  patch.routes[1] = Route { source: :lfo, target: :cutoff, depth: -23 }
  patch
}

// The old firmware can't be changed, so neither can these bytes.
test "the layout is the old firmware's" {
  expect codec.hex(sample().encode())
    == "504154310000000046000000000000000000007fffff000b0429ffff00ffff00a229f4de"
  expect sample().encode().size == file_size
}

test "a patch reads back" (patch: Patch) { expect decode(patch.encode()) == patch }

test "a file that's cut short or has a changed bit is refused" {
  at = each(0..file_size)
  var file = sample().encode()
  expect decode(file[..at]) is none
  file[at] ^= 1
  expect decode(file) is none
}

test "a field that's out of range is refused, even under a good checksum" {
  var body = encode_body(sample())
  body[each(0..body_size)] = 128
  expect decode(seal.wrap(:patch, body)) is none
}

test "a file of another kind is refused" {
  expect decode(seal.wrap(:rich, encode_body(sample()))) is none
}
