// Presets that are renamed, copied or made under the old firmware. hold_ups.tests has the ones that
// can't be taken in, and origins.tests compares the rules with a slow model.
import server/scenarios { power_loss, read_file, read_file_bytes, remove_file, write_file }
import ./helpers {
  expect_new_names, files_of, has_no_files, holdings, interrupt_save_leaving_stale_companion,
  leave_new_names, output, presets, rewire_pad, under_old_firmware, with_pad,
}
import ./samples {
  coarse_pad, lead, no_preset, noisy_pad, pad, reduced_lead, restored, rewired_listing, rewired_pad,
  twin_pad,
}

// What a new name is taken for

test "a renamed preset moves with all that it had, and its copies get only the sound"
    with scenarios {
  with_pad(() => {
    rewire_pad()
    had = holdings("pad")
    write_file("bank/pad.pending-a", "PA")
    under_old_firmware(["rename pad warm", "copy warm warm-2"])
    expect output("startup") == """
      warm: renamed from pad under the old firmware
      {rewired_listing("  ")}
      warm-2: copied from warm under the old firmware
      """
    expect has_no_files("pad")
    expect holdings("warm") == had and holdings("warm-2") == [rewired_pad]
    expect output("startup") == "warm: in step\n{rewired_listing("  ")}\nwarm-2: in step"
  })
}

test "the newer sound stands when a stale companion is renamed" with scenarios {
  with_pad(() => {
    interrupt_save_leaving_stale_companion(lead)
    under_old_firmware(["rename pad warm", "copy warm z"])
    under_old_firmware(["change a 'cutoff 15' 'route 1 wheel drive 31'"])
    expect output("startup") == """
      a: copied from warm under the old firmware
      warm: renamed from pad under the old firmware
      z: made under the old firmware
      """
    expect has_no_files("pad")
    expect (holdings("a"), holdings("warm")) == ([lead], [lead])
    expect output("old load warm") == reduced_lead
    expect output("startup") == "a: in step\nwarm: in step\nz: in step"
  })
}

test "a pending file that the new name had doesn't make its companion look stale" with scenarios {
  with_pad(() => {
    write_file("bank/warm.pending-a", "PA")
    under_old_firmware(["rename pad warm"])
    expect output("startup") == """
      warm: discarded a save that stopped before it took effect
      warm: renamed from pad under the old firmware
      """
    expect (output("load warm"), output("startup")) == (pad, "warm: in step")
  })
}

test "a copy gets its source's sound from before the edits that are waiting, or from after them"
    with scenarios {
  with_pad(() => {
    under_old_firmware(["copy pad z", "change pad 'noise 10'", "copy pad a"])
    expect output("startup") == """
      a: copied from pad under the old firmware
      pad: edited under the old firmware
        noise 0 -> noise 1290
      z: copied from pad under the old firmware
      """
    expect (holdings("a"), holdings("z")) == ([noisy_pad(10)], [pad])
  })
}

test "a new name that different sounds fit is imported, and they're named" with scenarios {
  with_pad(() => {
    expect output("save twin", twin_pad) == ""
    expect output("save same", pad) == ""
    remove_file("bank/twin.pat")
    under_old_firmware(["rename pad warm"])
    expect output("startup") == """
      pad: {restored}
      same: in step
      twin: {restored}
      warm: made under the old firmware
        could be a copy of: pad, same, twin
      """
    expect holdings("warm") == [coarse_pad]
  })
}

test "a damaged companion wasn't renamed, and an unreadable rich file is never matched"
    with scenarios {
  with_pad(() => {
    expect output("save lead", lead) == ""
    under_old_firmware(["copy pad warm", "rename lead solo"])
    for file in ["pad.pat", "lead.preset"] { write_file("bank/{file}", "torn") }
    ended = presets("startup")
    expect ended.exit_code == 1 and read_file("bank/lead.preset") == "torn"
    expect ended.stdout.lines() == [
      "pad: {restored}",
      "solo: made under the old firmware",
      "warm: copied from pad under the old firmware",
    ]
  })
}

test "a patch that's renamed over another preset is folded into it" with scenarios {
  with_pad(() => {
    expect output("save lead", lead) == ""
    under_old_firmware(["rename pad lead"])
    report = output("startup")
    expect report.starts_with("lead: edited under the old firmware\n")
    expect report.ends_with("\npad: {restored}")
    expect (output("earlier lead"), output("load pad")) == (lead, pad)
  })
}

// Commands that meet new names

test "load and earlier answer for new names as startup would leave them, and change no file"
    with scenarios {
  with_pad(() => {
    leave_new_names()
    names = ["pad", "warm", "warm-2", "lead", "solo"]
    files = names.map(files_of)
    expect_new_names()
    expect names.map(files_of) == files

    _ = output("startup")
    expect_new_names()
  })
}

test "a command that changes a preset first takes in every new name, silently" with scenarios {
  with_pad(() => {
    leave_new_names()
    expect output(each("save lead", "change lead 'cutoff 5'", "dismiss lead"), "drive 5") == ""
    expect has_no_files("pad")
    expect_new_names()
    expect output("startup").count(": in step") == 4
  })
}

test "a new name is changed as the preset that it is, and the former name is free" with scenarios {
  with_pad(() => {
    leave_new_names()
    match each("change", "dismiss", "save", "former") {
      "change" => {
        expect output("change solo 'noise 5'") == ""
        expect holdings("solo") == ["noise 5\n{lead}"]
      }
      "dismiss" => {
        expect output("dismiss warm") == rewired_listing("dismissing: ")
        expect holdings("warm") == [rewired_pad, pad]
      }
      "save" => {
        expect output("save pad", lead) == ""
        expect holdings("pad") == [lead] and output("earlier warm") == pad
      }
      else => {
        expect presets(each("change pad 'noise 5'", "dismiss pad")) == no_preset("pad")
        expect_new_names()
      }
    }
  })
}

// Commands that stop as they take them in

test "wherever a command that takes in new names stops, each name loads the same" with scenarios {
  set_time_limit(240s)
  with_pad(() => {
    leave_new_names()
    command = each("startup", "save lead")
    _ = simulate(() => presets(command, "drive 5"))

    expect_new_names()
    _ = output("startup")
    power_loss()
    expect_new_names()
    expect has_no_files("pad")
  })
}

test "wherever the rename of a stale companion stops, the newer sound has just the new name"
    with scenarios {
  set_time_limit(120s)
  with_pad(() => {
    interrupt_save_leaving_stale_companion(lead)
    under_old_firmware(["rename pad warm"])
    _ = simulate(() => presets("startup"))

    expect holdings("pad") is none and holdings("warm") == [lead]

    // An edit before the move has taken effect makes the new name an import.
    is_moved = read_file_bytes("bank/warm.preset") is not none
    under_old_firmware(["change warm 'noise 10'"])
    _ = output("startup")
    power_loss()
    if is_moved {
      expect has_no_files("pad") and holdings("warm") == ["noise 1290\n{lead}", lead]
    } else {
      expect holdings("pad") == [lead] and holdings("warm") == ["noise 1290\n{coarse_pad}"]
    }
  })
}

test "wherever a save under a former name stops, the renamed preset has all that it had"
    with scenarios {
  set_time_limit(120s)
  with_pad(() => {
    rewire_pad()
    had = holdings("pad")
    under_old_firmware(["rename pad warm"])
    _ = simulate(() => presets("save pad", lead))

    expect holdings("warm") == had
    expect holdings("pad") is none or holdings("pad") == [lead]
  })
}

// If one of the two got its companion back first, the other would look renamed.
test "wherever startup stops, a name that two presets could have had is neither's" with scenarios {
  set_time_limit(120s)
  with_pad(() => {
    expect output("save twin", twin_pad) == ""
    remove_file("bank/twin.pat")
    under_old_firmware(["rename pad warm"])
    _ = simulate(() => presets("startup"))

    expect (holdings("pad"), holdings("twin"), holdings("warm"))
      == ([pad], [twin_pad], [coarse_pad])
  })
}

// Setting the damaged companion aside, and no more, would make the copy look like a rename.
test "wherever startup stops, a copy of a preset whose companion is damaged stays a copy"
    with scenarios {
  with_pad(() => {
    under_old_firmware(["copy pad warm"])
    write_file("bank/pad.pat", "torn")
    _ = simulate(() => presets("startup"))

    expect (holdings("pad"), holdings("warm")) == ([pad], [pad])
  })
}
