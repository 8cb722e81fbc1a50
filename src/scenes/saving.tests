// `save`, `load` and `change`, when nothing else is going on.
import server/scenarios { read_file_bytes, set_disk_fault }
import ./helpers { output, presets, with_pad }
import ./samples { failure, no_preset, pad }

test "a sound is saved, changed and replaced" with scenarios {
  with_pad(() => {
    expect output("load pad") == pad
    expect output("change pad 'cutoff 77'") == ""
    expect output("load pad") == pad.replace("9001", "77")
    expect output("save pad", "noise 5") == ""
    expect output("load pad") == "noise 5"
  })
}

test "a mistake changes nothing" with scenarios {
  with_pad(() => {
    expect presets("save pad") == failure(2, "the sound has no settings")
    expect presets("change pad 'noise 1' 'cutoff -1'")
      == failure(2, `expected a value from 0 to 16383, but found "-1"`)
    expect presets("load bass") == no_preset("bass")
    expect presets("change bass 'noise 1'") == no_preset("bass")
    for name in ["../pad", "a/b", ".pad", "''"] {
      expect presets("save {name}", pad).exit_code == 2
    }

    expect output("load pad") == pad
  })
}

test "a disk that can't sync still lets a sound be rescued, but not changed" with scenarios {
  with_pad(() => {
    rich = read_file_bytes("bank/pad.preset")
    set_disk_fault(:error)
    ended = presets("load pad")
    expect ended.exit_code == 0 and ended.stdout.contains("cutoff 9001 curve=exponential slew=40")
    expect ended.stderr.starts_with("presets: the latest save may not outlast a power cut")
    expect presets("change pad 'noise 1'").exit_code == 1
    expect read_file_bytes("bank/pad.preset") == rich
  })
}
