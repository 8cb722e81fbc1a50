// Saves that stop partway, and the edits and startups that follow them.
import server/scenarios {
  check_all_or_nothing, power_loss, read_file_bytes, remove_file, write_file,
}
import ./helpers {
  bytes_of, interrupt_save_leaving_stale_companion, output, presets, under_old_firmware, with_pad,
}
import ./samples { lead, pad, reduced_lead, reduced_pad }

test "wherever a save stops, both firmwares load a whole preset, and startup keeps it"
    with scenarios {
  with_pad(() => {
    ended = simulate(() => presets("save pad", lead))

    loaded = (output("load pad"), output("old load pad"))
    if ended.exit_code == 0 { expect loaded == (lead, reduced_lead) }
    expect loaded == (pad, reduced_pad)
      or loaded == (lead, reduced_pad)
      or loaded == (lead, reduced_lead)

    expect not output("startup").contains("edited")
    power_loss()
    expect output("load pad") == loaded.0
    expect output("old load pad") == if loaded.0 == lead { reduced_lead } else { reduced_pad }
    expect output("startup") == "pad: in step"
  })
}

// No `load` comes between the save and the startup, since that would sync the folder itself.
test "wherever a save stops, what startup then does outlasts a power cut" with scenarios {
  with_pad(() => {
    _ = simulate(() => presets("save pad", lead))

    _ = output("startup")
    power_loss()
    expect output("startup") == "pad: in step"
  })
}

test "wherever a save stops, an edit that follows is folded into the right sound" with scenarios {
  with_pad(() => {
    _ = simulate(() => presets("save pad", lead))

    before = output("load pad")
    under_old_firmware(["change pad 'noise 10'"])
    expect output("startup").contains("edited")
    expect output("load pad") == "noise 1290\n{before}"
  })
}

test "wherever a save stops, turning the knob back isn't taken for the crash" with scenarios {
  with_pad(() => {
    first_companion = read_file_bytes("bank/pad.pat")
    _ = simulate(() => presets("change pad 'cutoff 2001'"))

    is_turned_back = output("old load pad") != reduced_pad
    before = output("load pad")
    under_old_firmware(["change pad 'cutoff 70'"])
    expect read_file_bytes("bank/pad.pat") == first_companion
    _ = output("startup")
    expect output("load pad") == if is_turned_back { pad.replace("9001", "9030") } else { before }
  })
}

test "wherever a first save stops, each firmware has the whole preset or none" with scenarios {
  with_pad(() => {
    _ = simulate(() => presets("save lead", lead))

    if read_file_bytes("bank/lead.pat") is not none {
      expect (output("load lead"), output("old load lead")) == (lead, reduced_lead)
    }

    _ = output("startup")
    if read_file_bytes("bank/lead.preset") is not none {
      expect (output("load lead"), output("old load lead")) == (lead, reduced_lead)
    }
  })
}

test "wherever a first save stops, a patch that the old firmware then makes doesn't wipe it"
    with scenarios {
  with_pad(() => {
    _ = simulate(() => presets("save lead", lead))

    is_saved = presets("load lead").exit_code == 0
    under_old_firmware(["change lead 'noise 10'"])
    expect not output("startup").contains("stale")
    expect output("load lead") == if is_saved { "noise 1290\n{lead}" } else { "noise 1290" }
  })
}

// Leaves the files as if the first save of `pad` had stopped just before its last rename.
fn interrupt_save_leaving_no_companion() {
  write_file("bank/pad.pending-a", bytes_of("pad.pat"))
  remove_file("bank/pad.pat")
}

test "a patch that's made where a save left no companion is measured from a blank one"
    with scenarios {
  with_pad(() => {
    interrupt_save_leaving_no_companion()
    under_old_firmware(["change pad 'noise 10' 'route 1 wheel drive 9' 'route 2 lfo shape 1'"])
    expect output("startup") == """
      pad: a save was interrupted and left no companion, and then the old firmware made one
        noise 0 -> noise 1290
        route 2 none -> route 2 lfo shape 130
        route 1 is ambiguous: it was edited in a companion that lacked the routes of a newer save
          chosen:    route 1 lfo pitch 301 via=wheel
          set aside: route 1 wheel drive 1170
      """
    expect output("old load pad") == "noise 10\n{reduced_pad}\nroute 2 lfo shape 1"
  })
}

test "startup explains a crash that's followed by edits" with scenarios {
  with_pad(() => {
    interrupt_save_leaving_stale_companion(lead)
    under_old_firmware(["change pad 'noise 10' 'route 1 lfo pitch 9'"])
    expect output("startup") == """
      pad: a save was interrupted, and then the old firmware edited the stale companion
        noise 0 -> noise 1290
        route 1 is ambiguous: it was edited in a companion that lacked the routes of a newer save
          chosen:    route 1 wheel drive 4001 curve=stepped
          set aside: route 1 lfo pitch 1170
      """
  })
}

test "a second crash, during startup, changes nothing that the new firmware loads" with scenarios {
  with_pad(() => {
    interrupt_save_leaving_stale_companion(lead)
    under_old_firmware(["change pad 'noise 10' 'route 1 lfo pitch 9'"])
    before = output("load pad")
    _ = simulate(() => presets("startup"))

    expect output("load pad") == before
    _ = output("startup")
    expect output("load pad") == before
    expect output("old load pad") == "noise 10\n{reduced_lead}"
  })
}

test "wherever startup stops, it discards only the pending file that never took effect"
    with scenarios {
  with_pad(() => {
    is_stale = each(false, true)
    if is_stale { interrupt_save_leaving_stale_companion(lead) }
    write_file(if is_stale { "bank/pad.pending-a" } else { "bank/pad.pending-b" }, "PA")
    _ = simulate(() => presets("startup"))

    rich = if is_stale { lead } else { pad }
    expect output("load pad") == rich
    under_old_firmware(["change pad 'noise 10'"])
    expect output("startup").contains("edited")
    expect output("load pad") == "noise 1290\n{rich}"
    expect ["a", "b"].all(side => read_file_bytes("bank/pad.pending-{side}") is none)
  })
}

test "a save on top of an interrupted one is all or nothing" with scenarios {
  with_pad(() => {
    interrupt_save_leaving_stale_companion(lead)
    check_all_or_nothing("bank change pad 'cutoff 5001'", reads: ["bank load pad"], ignored_files: [
      "bank/pad.preset",
    ])
  })
}
