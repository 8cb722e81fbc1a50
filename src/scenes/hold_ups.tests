// What waits, and what doesn't, when a new name can't be taken in.
import file_details
import io
import server/scenarios { CommandResult, read_file, remove_file, write_file }
import ../main { with_no_bank }
import ./helpers {
  Condition, contents_of, expect_new_names, files_of, holdings,
  interrupt_save_leaving_stale_companion, leave_new_names, link, output, presets, put_pad_in,
  under_old_firmware, with_pad,
}
import ./samples {
  coarse_pad, deleted, failure, finished, held_up, kept_as, lead, noisy_pad, pad, restored,
  rewired_listing, stderr_of,
}

// The commands' rule

// Keeps a name from being taken in or saved, and returns the message that this causes.
fn obstruct(name: Str) -> Text {
  write_file("bank/{name}.pending-a/stuck", "")
  "bank/{name}.pending-a: the folder isn't empty"
}

test "a change waits for a copy that can't be taken in" with scenarios {
  with_no_bank(() => {
    sound = "cutoff 9001 slew=40\nroute 9 pedal drive 777"
    expect output("save pad", sound) == ""
    under_old_firmware(["copy pad keep"])
    reason = obstruct("keep")
    ended = presets("change pad 'cutoff 2001'")
    expect output("load keep") == sound
    expect ended == held_up("pad", "keep", reason)
  })
}

test "a new name that fails holds up a change only to itself or to where it came from"
    with scenarios {
  with_pad(() => {
    leave_new_names()
    reason = obstruct("warm")
    write_file("bank/stranger.preset", "PRE3")
    for name in ["pad", "warm"] {
      expect presets("save {name}", lead) == held_up(name, "warm", reason)
    }

    expect output("save lead", "drive 5") == ""
    expect_new_names()

    late = obstruct("late")
    under_old_firmware(["copy lead late"])
    expect presets("change lead 'noise 5'") == held_up("lead", "late", late)
    expect output("change solo 'noise 5'") == ""
  })
}

// Returns each command that changes or deletes this preset.
fn changes_to(name: Str, source: Str) -> List<Text> {
  [
    "save {name}",
    "change {name} 'cutoff 2001'",
    "dismiss {name}",
    "inherit {name} {source}",
    "delete {name}",
  ]
}

test "no command changes a waiting copy's source, or holds up another preset" with scenarios {
  set_time_limit(120s)
  with_pad(() => {
    put_pad_in(each(Condition.in_step, :stale, :abandoned))
    expect output("save lead", "drive 5005") == ""
    under_old_firmware(
      each<List<Text>>(
        ["copy pad keep"],
        ["copy pad keep", "change pad 'decay 3'"],
        ["change pad 'decay 3'", "copy pad keep"],
        ["rename pad keep"],
      )
    )
    reason = obstruct("keep")
    (source, had) = (files_of("pad"), holdings("keep"))
    for command in changes_to("pad", "lead") {
      expect presets(command, "volume 5") == held_up("pad", "keep", reason)
    }

    expect (output("save bass", "volume 5"), output("change lead 'noise 1'")) == ("", "")
    expect files_of("pad") == source and holdings("keep") == had
  })
}

test "a new name that fails holds up the delete of its source, or of either name of a rename"
    with scenarios {
  with_pad(() => {
    leave_new_names()
    (solo, warm) = (obstruct("solo"), obstruct("warm"))
    waiting = [("lead", "solo", solo), ("pad", "warm", warm), ("warm", "its rename from pad", warm)]
    for (name, failed, reason) in waiting {
      expect presets("delete {name}") == held_up(name, failed, reason)
    }

    expect output("save bass", "drive 5") == ""
    expect presets("delete bass") == deleted("bass")
    expect_new_names()
  })
}

test "inherit isn't held up by a source that loads, but can't be taken in" with scenarios {
  with_pad(() => {
    under_old_firmware(["rename pad warm", "copy warm bright", "change bright 'noise 10'"])
    _ = obstruct("warm")
    _ = output("inherit bright warm")
    expect output("load bright") == noisy_pad(10)
  })
}

// Startup's rule

test "startup leaves the presets that a failed new name still needs, and goes on" with scenarios {
  with_pad(() => {
    leave_new_names()
    under_old_firmware(["change bass 'drive 10'"])
    (solo, warm) = (obstruct("solo"), obstruct("warm"))
    ended = presets("startup")
    expect ended.exit_code == 1
    expect ended.stdout.lines()
      == ["bass: made under the old firmware", "warm-2: copied from warm under the old firmware"]
    expect ended.stderr == stderr_of([
      held_up("lead", "solo", solo),
      held_up("pad", "warm", warm),
      failure(1, solo),
      failure(1, warm),
    ])
    expect_new_names()

    for name in ["solo", "warm"] { remove_file("bank/{name}.pending-a/stuck") }
    expect output("startup").contains("warm: renamed from pad")
    expect_new_names()
  })
}

test "startup makes a damaged companion again, but not while a copy of it is waiting"
    with scenarios {
  with_no_bank(() => {
    sound = """
      cutoff 9001 slew=40
      resonance 3003
      route 1 lfo pitch 301 via=wheel
      route 9 pedal drive 777
      """
    expect output("save pad", sound) == ""
    under_old_firmware(["change pad 'cutoff 100' 'route 1 lfo shape 2'"])
    expect output("dismiss pad") == rewired_listing("dismissing: ")

    write_file("bank/pad.pat", "torn")
    write_file("bank/bass.pending-a", "PA")
    expect presets("startup") == CommandResult {
      stdout: "bass: discarded a save that stopped before it took effect\npad: {restored}\n",
      stderr: kept_as(1),
    }

    expect output("old load pad") == "cutoff 100\nresonance 23\nroute 1 lfo shape 2"

    under_old_firmware(["copy pad keep"])
    reason = obstruct("keep")
    expect presets("startup") == CommandResult { ..failure(1, reason), stdout: "pad: in step\n" }

    write_file("bank/pad.pat", "torn again")
    expect presets("startup") == CommandResult {
      exit_code: 1,
      stderr: stderr_of([failure(1, reason), held_up("pad", "keep", reason)]),
    }

    expect read_file("bank/pad.pat") == "torn again"
  })
}

test "a failed copy doesn't keep startup from finishing its source's interrupted save"
    with scenarios {
  with_pad(() => {
    interrupt_save_leaving_stale_companion(lead)
    under_old_firmware(["copy pad stale", "change fresh 'cutoff 15' 'route 1 wheel drive 31'"])
    for name in ["stale", "fresh"] { _ = obstruct(name) }
    expect presets("startup").stdout == "pad: {finished}\n"
    expect (output("load stale"), output("load fresh")) == (coarse_pad, lead)
  })
}

// Reads that fail or aren't permitted

test "no new name is judged without a preset that the disk failed to read" with scenarios {
  with_pad(() => {
    under_old_firmware(["rename pad warm"])
    faults = "error(Fs.read, {each(1, 2)}, failed(other))"  // of warm.pat, or of pad.preset
    ended = simulate(replay: faults, () => presets("save pad", lead))

    expect ended.exit_code == 1
    expect holdings("pad") is none and holdings("warm") == [pad]
  })
}

// Takes away the permission to read a file, and returns the message that this causes.
fn forbid(file: Str) -> Text {
  file_details.chmod("bank/{file}", 0o000)
  "bank/{file}: access is denied"
}

fn permit(file: Str) { file_details.chmod("bank/{file}", 0o644) }

test "a copy isn't spoiled while it or its source may not be read" with scenarios {
  with_pad(() => {
    expect output("save lead", lead) == ""
    under_old_firmware(["copy pad keep"])
    (file, command, name) =
      each(("pad.preset", "change lead 'noise 1'", "lead"), ("keep.pat", "delete pad", "pad"))
    reason = forbid(file)
    ended = presets(command)
    permit(file)
    expect holdings("keep") == [pad]
    expect ended == held_up(name, "the new names", reason)
  })
}

test "whichever file may not be read, no command changes a thing while there are new names"
    with scenarios {
  set_time_limit(120s)
  with_pad(() => {
    leave_new_names()
    under_old_firmware(["change bass 'drive 10'"])
    before = contents_of("bank")
    file = each(before.map(((name, _)) => name))
    reason = forbid(file)
    for name in ["pad", "warm", "lead", "solo"] {
      for command in changes_to(name, "bass") {
        is_own = file.starts_with("{name}.")
        expect presets(command, "volume 5")
          == if is_own { failure(1, reason) } else { held_up(name, "the new names", reason) }
      }
    }

    expect presets("load warm") == failure(1, reason)
    started = presets("startup")
    expect started.exit_code == 1 and started.stderr.starts_with("presets: {reason}\n")
    permit(file)
    expect contents_of("bank") == before

    _ = forbid(file)
    expect output("save fresh", "volume 5") == ""
    permit(file)
    _ = output("startup")
    expect_new_names()
  })
}

test "a file that may not be read holds up nothing without a new name, or beside a link"
    with scenarios {
  with_pad(() => {
    expect output("save lead", lead) == ""
    _ = forbid("lead.preset")
    expect output("change pad 'noise 5'") == ""

    io.remove("bank/lead.pat")
    link("lead.pat", "pad.pat")
    under_old_firmware(["copy pad keep"])
    expect presets("delete pad") == deleted("pad")
    expect holdings("keep") == ["noise 5\n{pad}"]
  })
}
