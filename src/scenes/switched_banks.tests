// A bank that's moved or replaced while a command is running.
import file_details
import io
import sim
import server/scenarios { CommandResult, run_command, start_command, wait, write_file }
import ./helpers {
  Contents, contents_of, fill_folder, holdings, output, presets, under_old_firmware, with_pad,
  without_zeros,
}
import ./samples { lead, pad }

const gig_pad = "resonance 3003 slew=7"

test "a bank that's moved into place during a change keeps its preset" with scenarios {
  with_pad(() => {
    expect run_command("gig save pad", gig_pad) == CommandResult {}
    lock = io.lock("bank/")  // This holds the command still.
    running = start_command("bank change pad 'cutoff 2001'")
    wait(1s)
    expect io.Folder.open_to_edit(".").swap("bank", "gig")
    _ = take lock

    expect running.wait_for_exit(1m) == 0
    expect holdings("pad") == [gig_pad]
    expect without_zeros(run_command("gig load pad").stdout) == pad.replace("9001", "2001")
  })
}

// Returns how a command ends in a bank that has these files, and the files that it leaves.
fn undisturbed(command: Str, contents: Contents) -> (CommandResult, Contents) {
  fill_folder("bank", contents)
  (presets(command, "drive 5"), contents_of("bank"))
}

test "wherever the bank is switched, a command runs in just one of the two" with scenarios {
  set_time_limit(240s)
  with_pad(() => {
    // Both banks have a rename, a copy of a preset with a waiting edit, and a crash's leftover.
    banks = [pad, gig_pad].map(sound => {
      fill_folder("bank", [])
      expect (output("save pad", sound), output("save lead", lead)) == ("", "")
      under_old_firmware(["rename pad warm", "copy lead solo", "change lead 'noise 10'"])
      write_file("bank/.pad.preset.ccbb773cf2bcd0f3.saving~", "PRE")
      contents_of("bank")
    })

    command = each(
      "startup",
      "save warm",
      "load warm",
      "change warm 'noise 5'",
      "inherit warm lead",
      "delete lead",
    )
    (at_home, at_gig) = (undisturbed(command, banks[0]), undisturbed(command, banks[1]))
    var has_begun = false
    for operation in 1..Int.max_value() {
      fill_folder("bank", banks[0])
      fill_folder("gig", banks[1])
      io.remove_tree("home")
      (ended, switch) = sim.pause_at_file_operation(
        operation,
        1m,
        () => presets(command, "drive 5"),
        _ => {
          io.rename("bank", "home")
          io.rename("gig", "bank")
        },
      )

      if switch is none { break }

      // Only the earliest switches come before the command has begun.
      (home, gig) = (contents_of("home"), contents_of("bank"))
      has_begun = has_begun or (ended, gig) != at_gig or home != banks[0]
      if has_begun { expect (ended, home) == at_home and gig == banks[1] }
    }

    expect has_begun
  })
}

test "a save that's waiting for its sound stays with the bank that it began with" with scenarios {
  with_pad(() => {
    expect run_command("gig save pad", gig_pad) == CommandResult {}
    file_details.make_symlink("bank", "current")
    running = start_command("current save pad")
    wait(1s)
    io.remove("current")
    file_details.make_symlink("gig", "current")
    running.type_text(lead)
    running.close_input()

    expect running.wait_for_exit(1m) == 0
    expect holdings("pad") == [lead]
    expect without_zeros(run_command("current load pad").stdout) == gig_pad
  })
}
