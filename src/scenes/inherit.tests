// `inherit`, which gives an edited copy the precision of its source.
import server/scenarios { CommandResult, read_file, write_file }
import ./helpers {
  files_of, holdings, listing, output, presets, rewire_pad, under_old_firmware, with_pad,
}
import ./samples {
  coarse_pad, failure, no_preset, noisy_pad, pad, reduced_pad, rewired_listing, rich_pad,
  same_names,
}

test "a rename and a copy keep their sound, and an edited copy inherits it" with scenarios {
  with_pad(() => {
    expect output("save pad", rich_pad) == ""
    under_old_firmware([
      "copy pad bright",
      "change bright 'cutoff 100' 'route 1 lfo pitch 5'",
      "rename pad warm",
      "copy warm warm2",
    ])
    expect presets("startup") == CommandResult {
      stdout: """
        bright: made under the old firmware
        warm: renamed from pad under the old firmware
        warm2: copied from warm under the old firmware

        """,
    }

    expect presets("inherit bright warm2") == CommandResult {
      stdout: """
        bright: inherited from warm2
          cutoff 9001 slew=40 -> cutoff 12900 slew=40
          route 1 lfo pitch 301 via=wheel -> route 1 lfo pitch 650 via=wheel

        """,
    }

    expect holdings("bright") == [
      rich_pad.replace("9001", "12900").replace("301", "650"),
      "cutoff 12900\nresonance 2967\nroute 1 lfo pitch 650",
    ]
  })
}

test "inherit is a fold of its own, after one that's waiting, and leaves its source alone"
    with scenarios {
  with_pad(() => {
    under_old_firmware(["change bright 'cutoff 70'"])
    _ = output("startup")
    under_old_firmware(["change bright 'resonance 23'", "change pad 'cutoff 5' 'noise 10'"])
    (source, companion) = (files_of("pad"), output("old load bright"))
    expect output("inherit bright pad") == """
      bright: inherited from pad
        cutoff 645 curve=exponential slew=40 -> cutoff 9030 curve=exponential slew=40
        route 1 lfo pitch 301 via=wheel -> route 1 none
      """
    heir = "cutoff 9030 curve=exponential slew=40\nresonance 3003 slew=5\nroute 5 pedal volume 7001"
    had: List<Text> = [heir, "cutoff 9030\nresonance 2967", "cutoff 9030"]
    expect holdings("bright") == had
    expect (files_of("pad"), output("old load bright")) == (source, companion)

    // This one changes nothing, so it keeps nothing.
    _ = output("inherit bright pad")
    expect holdings("bright") == had
  })
}

test "inherit adds the routes that it finds to the list, and none of its source's" with scenarios {
  with_pad(() => {
    expect output("save source", pad) == ""
    rewire_pad()
    twice = "{rewired_listing("  ")}\n{rewired_listing("  ")}"
    expect output("inherit pad source")
      == "pad: inherited from source\n  route 1 lfo pitch 301 via=wheel -> route 1 lfo shape 260\n{twice}"

    under_old_firmware(["rename pad warm", "copy warm bright", "change bright 'noise 10'"])
    expect output("inherit bright warm") == "bright: inherited from warm\n  noise 0 -> noise 1290"
    expect listing("bright").is_empty() and listing("warm").size == 6
    expect presets("earlier bright 2") == failure(1, "bright has 1 earlier sound")
  })
}

test "inherit needs two presets that load" with scenarios {
  with_pad(() => {
    under_old_firmware(["rename pad warm"])
    write_file("bank/torn.preset", "PRE3")
    for name in ["warm", "bass"] { expect presets("inherit {name} {name}") == same_names() }

    for names in ["warm pad", "pad warm"] { expect presets("inherit {names}") == no_preset("pad") }

    for names in ["warm torn", "torn warm"] { expect presets("inherit {names}").exit_code == 1 }
    expect holdings("warm") == [pad] and read_file("bank/torn.preset") == "PRE3"
  })
}

test "wherever inherit stops, it has happened once or not at all, and the companion is the same"
    with scenarios {
  set_time_limit(120s)
  with_pad(() => {
    under_old_firmware(["copy pad bright", "change bright 'noise 10'"])
    ended = simulate(() => presets("inherit bright pad"))

    coarse = "noise 1290\n{coarse_pad}"
    now = holdings("bright")
    expect now == [noisy_pad(10), coarse] or (now == [coarse] and ended.exit_code != 0)
    expect output("old load bright") == "noise 10\n{reduced_pad}"
    expect holdings("pad") == [pad]
  })
}
