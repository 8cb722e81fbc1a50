// The sounds that folds replace, and `earlier`.
import server/scenarios { CommandResult, power_loss, remove_file, write_file }
import ./helpers {
  bytes_of, earlier_sounds, interrupt_save_leaving_stale_companion, listing, output, presets,
  under_old_firmware, with_pad,
}
import ./samples { failure, lead, no_preset, noisy_pad, pad, rich_pad }

test "the sound from before a torn companion was made again can be brought back" with scenarios {
  with_pad(() => {
    expect output("save pad", rich_pad) == ""
    loaded = presets("load pad")
    write_file("bank/pad.pat", "torn")
    under_old_firmware(["change pad 'noise 10'"])
    expect presets("startup") == CommandResult {
      stdout: """
        pad: edited under the old firmware
          noise 0 -> noise 1290
          cutoff 9001 slew=40 -> cutoff 0 slew=40
          resonance 3003 -> resonance 0
          route 1 lfo pitch 301 via=wheel -> route 1 none

        """,
    }

    expect presets("earlier pad") == loaded

    // An edit counts while it's waiting, and still does once a save has replaced it.
    folded = presets("load pad")
    under_old_firmware(["change pad 'noise 20'"])
    expect presets("earlier pad") == folded
    expect output("earlier pad")
      == "noise 1290\ncutoff 0 slew=40\nroute 9 pedal drive -77 curve=stepped"
    expect output("save pad", "volume 5000\n") == ""
    expect presets("earlier pad 2") == loaded
    expect presets("earlier pad 3") == failure(1, "pad has 2 earlier sounds")

    expect output("save pad", presets("earlier pad 2").stdout) == ""
    expect presets("load pad") == loaded
  })
}

test "the sound that another patch was saved over is kept, whichever command meets that first"
    with scenarios {
  with_pad(() => {
    under_old_firmware(["change bass 'drive 10'"])
    write_file("bank/pad.pat", bytes_of("bass.pat"))
    _ = output(each("startup", "save pad", "change pad 'noise 5'", "dismiss pad"), lead)
    expect output("earlier pad") == pad
  })
}

test "earlier prints nothing for a sound that isn't there, and says how many are" with scenarios {
  with_pad(() => {
    expect presets("earlier bass") == no_preset("bass")
    expect presets("earlier pad") == failure(1, "pad has 0 earlier sounds")
    under_old_firmware(["change pad 'noise 10'"])
    expect presets("earlier pad 8") == failure(1, "pad has 1 earlier sound")
    for number in ["0", "9", "-1", "1.5", "x", "''"] {
      ended = presets("earlier pad {number}")
      expect (ended.exit_code, ended.stdout) == (2, "")
    }
  })
}

// Folds in that many edits, one at a time, and leaves one more waiting.
fn turn_noise_through(folds: Int) {
  for value in 1..=folds + 1 {
    under_old_firmware(["change pad 'noise {value}'"])
    if value <= folds { _ = output("startup") }
  }
}

test "the eight newest sounds are kept, and a ninth pushes out the oldest" with scenarios {
  with_pad(() => {
    turn_noise_through(7)
    expect earlier_sounds("pad") == [7, 6, 5, 4, 3, 2, 1].map(noisy_pad) + [pad]
    _ = output("startup")
    under_old_firmware(["change pad 'noise 99'"])
    expect earlier_sounds("pad") == [8, 7, 6, 5, 4, 3, 2, 1].map(noisy_pad)
  })
}

test "only a fold that changes the sound makes an earlier one" with scenarios {
  with_pad(() => {
    match each("interrupted", "listed", "lost", "torn", "put back", "saved") {
      "interrupted" => interrupt_save_leaving_stale_companion(lead)
      "listed" => {
        interrupt_save_leaving_stale_companion(lead)
        under_old_firmware(["change pad 'route 1 lfo pitch 9'"])
        expect listing("pad").size == 3
      }
      "lost" => remove_file("bank/pad.pat")
      "torn" => write_file("bank/pad.pat", "torn")
      "put back" => for value in [1, 0] { under_old_firmware(["change pad 'noise {value}'"]) }
      else => expect (output("save pad", lead), output("change pad 'noise 5'")) == ("", "")
    }

    expect earlier_sounds("pad").is_empty()
    expect presets("startup").exit_code == 0
    expect earlier_sounds("pad").is_empty()
  })
}

test "an edit to a stale companion keeps the newer sound, without its list" with scenarios {
  with_pad(() => {
    interrupt_save_leaving_stale_companion(lead)
    under_old_firmware(["change pad 'noise 10' 'route 1 lfo pitch 9'"])
    _ = output("startup")
    under_old_firmware(["change pad 'noise 20'"])
    expect listing("pad").size == 3
    expect earlier_sounds("pad") == ["noise 1290\n{lead}", lead]
  })
}

test "the earlier sounds outlast a lost companion, but not the preset" with scenarios {
  with_pad(() => {
    turn_noise_through(1)
    _ = output("startup")
    remove_file("bank/pad.pat")
    _ = output("startup")
    expect earlier_sounds("pad") == [noisy_pad(1), pad]

    for file in ["pad.pat", "pad.preset"] { remove_file("bank/{file}") }
    expect presets("earlier pad") == no_preset("pad")
    expect output(each("save pad", "old change pad 'noise 10'"), lead) == ""
    _ = output("startup")
    expect earlier_sounds("pad").is_empty()
  })
}

test "wherever a command that meets an edit stops, the earlier sounds are the same" with scenarios {
  set_time_limit(120s)
  with_pad(() => {
    turn_noise_through(8)
    before = earlier_sounds("pad")
    command = each("startup", "save pad", "change pad 'noise 5'", "dismiss pad")
    _ = simulate(() => presets(command, lead))

    expect earlier_sounds("pad") == before
    _ = output("startup")
    power_loss()
    expect earlier_sounds("pad") == before
  })
}
