import codec
import ./notation
import ./routes { Ambiguity }

fn pitched(value: sound.Value) -> Preset {
  var rich = Sound {}
  rich.knobs[0].value = value
  Preset { sound: rich }
}

// The files of a save that changed the pitch from 1001 to 9001, whose companion now has this pitch.
fn files_with(companion: sound.Value?, pending: Side?) -> Files {
  Files {
    record: Record { preset: pitched(9001), side: :b, replaced: pitched(1001).sound.reduced() },
    companion: if companion is some(value) {
      :whole(pitched(value).sound.reduced())
    } else {
      :missing
    },
    has_pending: [pending == :a, pending == :b],
  }
}

fn outcome(companion: sound.Value?, pending: Side?) -> (Verdict, Int) {
  found = files_with(companion, pending).recover() else panic("there's a rich file")
  (found.verdict, found.preset.sound.knobs[0].value)
}

test outcome {
  9001, none => (:in_step, 9001)
  1001, :b   => (:interrupted, 9001)
  1001, none => (:edited, 903)  // The musician turned the knob back.
  1001, :a   => (:edited, 903)  // That's no different beside a save that never committed.
  2580, :b   => (:stale_and_edited, 2580)
  9001, :b   => (:interrupted, 9001)  // A power cut left both of the rename's names.
  none, none => (:companion_lost, 9001)
}

test "a companion by itself is imported" {
  expect Files { companion: :whole(pitched(1290).sound.reduced()) }.recover()
    == Recovery { verdict: :imported, preset: pitched(1290) }
}

test "a first save that never committed leaves no preset" {
  expect Files { has_pending: [true, false] }.recover() is none
}

test "a rich file reads back, unless it's cut short" (record: Record) {
  file = record.encode()
  expect decode(file) == record
  expect decode(file[..file.size - 1]) is none
}

test "a rich file that lists 100,000 routes is small enough to be read" {
  route = sound.Route {
    source: :resonance,
    target: :envelope,
    depth: -8191,
    curve: :logarithmic,
    via: :resonance,
  }

  listed = Ambiguity { slot: 15, reason: :rewired, rich: route, edited: route }
  knob = sound.Knob { value: 16_383, curve: :logarithmic, slew_ms: 65_535 }
  full = Sound { knobs: [knob; 16], routes: [route; 16] }
  long = Preset {
    sound: full,
    ambiguities: List.filled(100_000, listed),
    earlier: List.filled(8, full),
  }

  expect Record { preset: long, side: :a, replaced: Patch {} }.encode().size <= max_file_size
}

// A later firmware might save this, with a setting that this one has never heard of.
data LaterRecord { preset: Preset, side: Side, replaced: Patch?, tempo: Int }
data SameRecord { preset: Preset, side: Side, replaced: Patch? }

LaterRecord is Bytes
SameRecord is Bytes

test "a rich file with a setting that we don't know is refused, since a save would drop it" {
  later = LaterRecord { preset: pitched(9001), side: :a, replaced: none, tempo: 120 }
  expect decode(seal.wrap(:rich, bytes.encode(later))) is none

  same = SameRecord { preset: later.preset, side: later.side, replaced: later.replaced }
  expect decode(seal.wrap(:rich, bytes.encode(same)))?.preset == later.preset
}

const first_release_file = """
  5052453283e4491da00edcc0e9ca828c157c78648317329f6028bac0008702c0e544e0e0e05000000000460000000000
  00000000000082297c999ba104e437baa675c51df400c081e385173201459f602c9f28bac00087c0ce50192d01c0c544
  c083f785173201459f602c9f28bac00087e0190401c0c544c0e544828c157edd7085173201459f602c9f28bac00087e0
  190401c0c544c0e544e0e0e0e0e0e0e0e0e0e0e0e0e0e085173201459f602c9f28bac01731e039581bc0c4a1c06f47b0
  0394912c9f69db00c0c5440000c0c5440000c0c5440000c0c54400192923c0ae16182800c0c5440000c0c5440000c0c5
  440000c0c5440000c0c5440000c0c5440000c0c5440000c0c5440000c0c5440000c0c5440000c0c54400974f1775
  """

test "a rich file that the first release saved still loads" {
  file = codec.from_hex(first_release_file.replace("\n", "")) else panic("it's hex")
  record = decode(file) else panic("the file is refused")
  expect record.preset.sound == notation.read_sound("""
    cutoff 9001 curve=stepped slew=40
    route 1 lfo shape 260
    route 16 pedal volume -7001 curve=logarithmic
    """)
  expect record.preset.ambiguities.map(listed => listed.set_aside()?.via) == [:wheel]
  expect record.preset.earlier.is_empty()
  expect record.side == :b and record.replaced == record.preset.sound.reduced()
}
