// `delete`. It's also in hold_ups.tests, links.tests, concurrency.tests and histories.tests.
import server/scenarios {
  CommandResult, power_loss, read_file_bytes, remove_file, run_command, set_disk_fault, write_file,
}
import ../main { with_no_bank }
import ./helpers {
  Condition, expect_gone, expect_new_names, files_of, fill_rich_file, has_no_files, holdings,
  kept_companions, leave_new_names, output, presets, put_pad_in, rewire_pad, under_old_firmware,
  with_pad,
}
import ./samples {
  coarse_pad, deleted, kept_as, lead, no_preset, noisy_pad, pad, reduced_lead, rewired_pad,
  taken_for_rename, unreadable_rich,
}

// What it deletes, and what it refuses

test "a preset is deleted for both firmwares, with the edits that were waiting" with scenarios {
  with_no_bank(() => {
    sound = "cutoff 9001 slew=40\nroute 1 lfo pitch 301 via=wheel\nroute 9 pedal drive 777\n"
    expect (output("save pad", sound), output("save lead", "drive 5005\n")) == ("", "")
    under_old_firmware(["change pad 'cutoff 100'"])
    expect presets("delete pad") == deleted("pad")
    expect_gone("pad")
    expect presets("startup") == CommandResult { stdout: "lead: in step\n" }
    expect presets("delete pad") == no_preset("pad")

    expect presets("delete lead") == deleted("lead")
    expect presets("startup") == CommandResult {}
  })
}

test "delete takes one name, of a preset that's there" with scenarios {
  with_pad(() => {
    for names in ["", "../pad", "a/b", ".pad", "''", "pad pad"] {
      ended = presets("delete {names}")
      expect (ended.exit_code, ended.stdout) == (2, "")
    }

    write_file("bank/bass.pending-a", "PA")
    expect presets("delete bass") == no_preset("bass")
    expect run_command("nowhere delete pad") == no_preset("pad")
    expect holdings("pad") == [pad]
  })
}

test "a deleted preset stays gone after a power cut, and leaves nothing to its name's next one"
    with scenarios {
  with_pad(() => {
    put_pad_in(each(Condition.all))
    ended = presets("delete pad")
    expect (ended.exit_code, ended.stdout) == (0, "pad: deleted\n")
    power_loss()
    expect_gone("pad")

    match each("startup", "save", "old") {
      "startup" => expect presets("startup") == CommandResult {} and has_no_files("pad")
      "save" => expect output("save pad", "volume 5") == "" and holdings("pad") == ["volume 5"]
      else => {
        under_old_firmware(["change pad 'cutoff 70' 'resonance 23' 'route 1 lfo shape 2'"])
        expect output("startup") == "pad: made under the old firmware"
        expect holdings("pad") == [coarse_pad.replace("pitch", "shape")]
      }
    }
  })
}

test "delete keeps a damaged companion, and any that were kept before" with scenarios {
  with_pad(() => {
    write_file("bank/pad.damaged-1", "an earlier one")
    write_file("bank/pad.pat", "PAT1 torn")
    expect presets("delete pad") == CommandResult { ..deleted("pad"), stderr: kept_as(2) }
    expect kept_companions() == ["an earlier one", "PAT1 torn"]
  })
}

test "delete leaves an unreadable rich file alone, and a damaged companion that has none"
    with scenarios {
  with_pad(() => {
    write_file("bank/pad.preset", "PRE3")
    write_file("bank/torn.pat", "PAT1")
    files = ["pad", "torn"].map(files_of)
    expect presets("delete pad") == unreadable_rich("pad")
    expect presets("delete torn") == no_preset("torn")
    expect ["pad", "torn"].map(files_of) == files
  })
}

// Renames and copies

test "a renamed preset is deleted by its new name, and copies outlive their source" with scenarios {
  with_pad(() => {
    leave_new_names()
    if each(false, true) {
      expect presets("delete pad") == no_preset("pad")
      expect_new_names()
    }

    for name in each(["warm", "lead"], ["lead", "warm"]) {
      if not has_no_files("pad") and name == "warm" {
        expect presets("delete warm") == taken_for_rename("warm", "pad")
      }

      expect presets("delete {name}") == deleted(name)
    }

    expect output("startup") == "solo: in step\nwarm-2: in step"
    for name in ["pad", "warm", "lead"] { expect_gone(name) }
    expect (holdings("warm-2"), holdings("solo")) == ([rewired_pad], [lead])
  })
}

test "delete only takes in a name that's taken for a rename, and a second run deletes it"
    with scenarios {
  with_no_bank(() => {
    sound = "cutoff 9001 slew=40\nroute 10 lfo noise 55"
    expect (output("save pad", "cutoff 9001 slew=40"), output("save pad2", sound)) == ("", "")
    remove_file("bank/pad2.pat")
    under_old_firmware(["copy pad tmp"])
    expect presets("delete tmp") == taken_for_rename("tmp", "pad2")
    expect holdings("tmp") == [sound] and has_no_files("pad2")

    expect presets("delete tmp") == deleted("tmp")
    expect output("startup") == "pad: in step"
  })
}

// A full disk

test "a preset whose waiting edits there's no room for can be deleted" with scenarios {
  set_time_limit(120s)
  with_pad(() => {
    under_old_firmware(["change pad 'noise 10'"])
    if each(false, true) { fill_rich_file() } else { set_disk_fault(:full) }
    expect presets("delete pad") == deleted("pad")
    expect_gone("pad")
  })
}

test "on a full disk, a copy that was just made can be deleted, and only then its source"
    with scenarios {
  with_pad(() => {
    under_old_firmware(["change pad 'noise 10'", "copy pad warm"])
    set_disk_fault(:full)
    expect presets("delete pad").exit_code == 1
    expect (output("load pad"), output("load warm")) == (noisy_pad(10), noisy_pad(10))
    for name in ["warm", "pad"] { expect presets("delete {name}") == deleted(name) }
    expect presets("startup") == CommandResult {}
  })
}

// A delete that stops

test "wherever delete stops, the preset has all that it had or is gone, and a second run finishes"
    with scenarios {
  set_time_limit(240s)
  with_pad(() => {
    condition = each(Condition.all)
    put_pad_in(condition)
    (had, companion) = (holdings("pad"), presets("old load pad"))
    rich = read_file_bytes("bank/pad.preset")
    ended = simulate(() => presets("delete pad"))

    power_loss()
    is_gone = holdings("pad") is none
    if ended.exit_code == 0 { expect is_gone }
    if not is_gone {
      // Edits that there was no room to save go with the companion.
      had_no_room = Disk.write_at.calls.any(call => call.result is some(:failed(:full)))
      if had_no_room and read_file_bytes("bank/pad.pat") is none {
        expect read_file_bytes("bank/pad.preset") == rich
      } else {
        expect holdings("pad") == had
      }

      // Saving the edits to a stale companion also brings that up to date.
      if not [companion, no_preset("pad")].has(presets("old load pad")) {
        expect condition is :stale_and_edited
        expect output("old load pad") == "noise 10\n{reduced_lead}\nroute 2 pedal volume 5"
      }

      expect presets("delete pad").exit_code == 0
    }

    expect_gone("pad")
    expect presets("startup") == CommandResult {}
    if condition is :torn { expect kept_companions() == ["torn"] }
  })
}

test "a delete that has no room to save waiting edits, and then stops, has deleted only those"
    with scenarios {
  with_pad(() => {
    put_pad_in(:stale)
    saved = holdings("pad")
    under_old_firmware(["change pad 'noise 10'"])
    faults = "cut_short(file_write, 2), error(Disk.sync_yielding, 5, failed(other))"
    expect simulate(replay: faults, () => presets("delete pad")).exit_code == 1
    expect holdings("pad") == saved
  })
}

test "wherever the delete of a renamed preset stops, its former name doesn't come back"
    with scenarios {
  set_time_limit(120s)
  with_pad(() => {
    rewire_pad()
    had = holdings("pad")
    under_old_firmware(["rename pad warm"])
    is_warned = each(false, true)
    if is_warned {
      expect presets("delete warm") == taken_for_rename("warm", "pad")
    }

    ended = simulate(() => presets("delete warm"))

    power_loss()
    _ = output("startup")
    expect_gone("pad")
    if holdings("warm") is none {
      expect is_warned
      expect_gone("warm")
    } else {
      expect holdings("warm") == had and ended.exit_code != 0
    }
  })
}

test "wherever delete stops, a copy of that preset loads the same" with scenarios {
  set_time_limit(120s)
  with_pad(() => {
    rewire_pad()
    under_old_firmware(["copy pad warm"])
    _ = simulate(() => presets("delete pad"))

    expect holdings("warm") == [rewired_pad]
  })
}
