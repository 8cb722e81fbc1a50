test "a sound reads back" (rich: Sound) { expect read_sound(write_sound(rich)) == rich }

test "every part of the notation" {
  var rich = Sound {}
  rich.knobs[Int(Control.cutoff)] = Knob { value: 16_383, curve: :exponential, slew_ms: 40 }
  rich.routes[15] = Route {
    source: :lfo,
    target: :pitch,
    depth: -8191,
    curve: :stepped,
    via: :wheel,
  }

  text = """
    # A later line wins, but a control keeps its hidden settings.
    cutoff 9001 slew=40 curve=exponential
    cutoff 16383  # wide open

    route 16 lfo pitch -8191 via=wheel curve=stepped
    route 1 pedal volume 5
    route 1 none
    """
  expect read_sound(text) == rich
}

fn complaint(text: Str) -> Text {
  _ = read_sound(text) catch e { return e.message }
  "none"
}

test complaint {
  "# only this\n"          => "the sound has no settings"
  "\ncutoff 16384"         => `line 2: expected a value from 0 to 16383, but found "16384"`
  "cutoff"                 => `line 1: expected CONTROL VALUE, but found "cutoff"`
  "cutoff 1 slew=-1"       => `line 1: expected a slew from 0 to 65535, but found "-1"`
  "route 0 none"           => `line 1: expected a slot from 1 to 16, but found "0"`
  "route 17 lfo pitch 1"   => `line 1: expected a slot from 1 to 16, but found "17"`
  "route 1 lfo pitch 8192" => `line 1: expected a depth from -8191 to 8191, but found "8192"`
  "route 1 lfo pitch 1 x"  => `line 1: expected curve=CURVE or via=CONTROL, but found "x"`
}

expect complaint("cutof 1").starts_with("line 1: expected a control (pitch, detune, ")
expect complaint("cutoff 1 curve=s").starts_with("line 1: expected a curve (linear, ")
expect complaint("cutoff 1 via=wheel").starts_with("line 1: expected curve=CURVE or slew=")
expect complaint("route 1 lfo").starts_with("line 1: expected route SLOT SOURCE")
