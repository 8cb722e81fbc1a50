// Rich files that can't be read or have no room left, and companions that are damaged. delete.tests
// has what `delete` does with them.
import server/scenarios {
  CommandResult, power_loss, read_file, read_file_bytes, remove_file, write_file,
}
import ./helpers {
  fill_rich_file, has_no_files, kept_companions, output, presets, under_old_firmware, with_pad,
}
import ./samples {
  failure, kept_as, lead, noisy_pad, pad, reduced_lead, reduced_pad, twin_pad, unreadable_rich,
}

// Rich files

test "a rich file that can't be read is left alone, and so is its companion" with scenarios {
  with_pad(() => {
    companion = read_file_bytes("bank/pad.pat")
    write_file("bank/pad.preset", "PRE3")
    expect presets(each("save pad", "load pad", "earlier pad", "change pad 'noise 1'"), pad)
      == unreadable_rich("pad")
    expect read_file("bank/pad.preset") == "PRE3"
    expect read_file_bytes("bank/pad.pat") == companion
  })
}

test "a fold that a full rich file has no room for leaves the preset readable" with scenarios {
  with_pad(() => {
    fill_rich_file()
    under_old_firmware(["change pad 'noise 10'"])
    expect output("earlier pad") == pad
    ended = presets("change pad 'drive 5'")
    expect output("earlier pad") == pad
    expect ended == failure(1, "bank/pad.preset: it's too large")

    expect presets("dismiss pad").exit_code == 0
    expect (output("load pad"), output("earlier pad")) == (noisy_pad(10), pad)
  })
}

test "a full rich file can be renamed, and an inherit that has no room changes nothing"
    with scenarios {
  set_time_limit(120s)
  with_pad(() => {
    expect output("save source", twin_pad) == ""
    fill_rich_file()
    full = read_file_bytes("bank/pad.preset")
    under_old_firmware(["rename pad warm"])
    expect presets("inherit warm source") == failure(1, "bank/warm.preset: it's too large")
    expect has_no_files("pad") and read_file_bytes("bank/warm.preset") == full
  })
}

// Companions

test "every damaged companion is kept" with scenarios {
  with_pad(() => {
    damaged: List<Text> = ["PAT1", "long".repeat(99)]
    for index, contents in damaged {
      write_file("bank/pad.pat", contents)
      expect output("load pad") == pad
      expect presets("save pad", pad) == CommandResult { stderr: kept_as(index + 1) }
    }

    for index, contents in damaged { expect read_file("bank/pad.damaged-{index + 1}") == contents }
  })
}

test "wherever a run that meets a damaged companion stops, that's kept, and so is the sound"
    with scenarios {
  with_pad(() => {
    write_file("bank/pad.damaged-1", "an earlier one")
    write_file("bank/pad.pat", "PAT1 torn")
    command = each("startup", "save pad")
    ended = simulate(() => presets(command, lead))

    loaded = output("load pad")
    if ended.exit_code == 0 {
      expect loaded == if command == "startup" { pad } else { lead }
    }

    expect loaded == pad or (loaded == lead and command != "startup")

    // The old firmware had no preset before, and has either none or the whole one.
    reduced = if loaded == pad { reduced_pad } else { reduced_lead }
    if read_file("bank/pad.pat") == "PAT1 torn" {
      expect kept_companions() == ["an earlier one"]
    } else {
      expect kept_companions() == ["an earlier one", "PAT1 torn"]
      if read_file_bytes("bank/pad.pat") is not none { expect output("old load pad") == reduced }
    }

    recovered = presets("startup")
    expect recovered.exit_code == 0 and not recovered.stdout.contains("edited")
    power_loss()
    expect (output("load pad"), output("old load pad")) == (loaded, reduced)
    expect kept_companions() == ["an earlier one", "PAT1 torn"]
  })
}

test "wherever a first save over a damaged companion stops, that's kept" with scenarios {
  with_pad(() => {
    remove_file("bank/pad.preset")
    write_file("bank/pad.pat", "PAT1 torn")
    _ = simulate(() => presets("save pad", lead))

    expect read_file("bank/pad.pat") == "PAT1 torn" or kept_companions() == ["PAT1 torn"]
    expect presets("save pad", lead).exit_code == 0
    expect kept_companions() == ["PAT1 torn"]
    expect (output("load pad"), output("old load pad")) == (lead, reduced_lead)
  })
}
