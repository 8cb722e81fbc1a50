fn pitched(value: sound.Value) -> Preset {
  var rich = Sound {}
  rich.knobs[0].value = value
  Preset { sound: rich }
}

// The files of a save that changed the pitch from 1001 to 9001, whose companion now has this pitch.
fn files_with(companion: sound.Value?, pending: Side?) -> Files {
  Files {
    record: Record { preset: pitched(9001), side: :b, replaced: pitched(1001).sound.reduced() },
    companion: companion.map(value => pitched(value).sound.reduced()),
    has_pending: [pending == :a, pending == :b],
  }
}

fn outcome(companion: sound.Value?, pending: Side?) -> (Verdict, Int) {
  found = files_with(companion, pending).recover() else panic("there's a rich file")
  (found.verdict, found.preset.sound.knobs[0].value)
}

test outcome {
  9001, none => (:in_step, 9001)
  1001, :b   => (:interrupted, 9001)
  1001, none => (:edited, 903)  // The musician turned the knob back.
  1001, :a   => (:edited, 903)  // That's no different beside a save that never committed.
  2580, :b   => (:stale_and_edited, 2580)
  9001, :b   => (:interrupted, 9001)  // A power cut left both of the rename's names.
  none, none => (:companion_lost, 9001)
}

test "a companion by itself is imported" {
  expect Files { companion: pitched(1290).sound.reduced() }.recover()
    == Recovery { verdict: :imported, preset: pitched(1290) }
}

test "a first save that never committed leaves no preset" {
  expect Files { has_pending: [true, false] }.recover() is none
}

test "a rich file reads back, unless it's cut short" (record: Record) {
  file = record.encode()
  expect decode(file) == record
  expect decode(file[..file.size - 1]) is none
}
