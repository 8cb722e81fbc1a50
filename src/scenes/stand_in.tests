// The `old` commands, which stand in for the old firmware.
import server/scenarios { read_file_bytes, write_file }
import ./helpers { output, presets, under_old_firmware, with_pad }
import ./samples { lead, no_preset, pad, reduced_pad, same_names }

test "the old firmware loads a reduced sound, and its edits reach the new one" with scenarios {
  with_pad(() => {
    expect output("old load pad") == reduced_pad
    under_old_firmware(["change pad 'cutoff 100' 'route 1 none' 'route 2 lfo pitch 2'"])
    edited = pad.replace("9001", "12900").replace("route 1", "route 2")
    expect output("load pad") == edited

    expect output("change pad 'noise 5'") == ""
    expect output("load pad") == "noise 5\n{edited}"
  })
}

test "the old firmware takes only what its format can hold" with scenarios {
  with_pad(() => {
    for line in ["cutoff 128", "cutoff 1 slew=4", "route 5 none", "route 1 lfo pitch 64", "route"] {
      expect presets("old change pad '{line}'").exit_code == 2
    }

    expect presets("old load bass") == no_preset("bass")
  })
}

test "the old firmware copies or renames only the companion, and replaces any that's there"
    with scenarios {
  with_pad(() => {
    expect output("save lead", lead) == ""
    if each(false, true) { write_file("bank/lead.pat", "torn".repeat(99)) }
    rich_files = ["pad", "lead", "warm"].map(name => read_file_bytes("bank/{name}.preset"))
    (verb, to) = (each("copy", "rename"), each("lead", "warm"))
    under_old_firmware(["{verb} pad {to}"])

    expect output("old load {to}") == reduced_pad
    expect (read_file_bytes("bank/pad.pat") is none) == (verb == "rename")
    expect ["pad", "lead", "warm"].map(name => read_file_bytes("bank/{name}.preset")) == rich_files
  })
}

test "the old firmware needs two names and a whole companion to copy or rename" with scenarios {
  with_pad(() => {
    verb = each("copy", "rename")
    write_file("bank/torn.pat", "PAT1")
    for name in ["pad", "bass"] { expect presets("old {verb} {name} {name}") == same_names() }

    for name in ["bass", "torn"] { expect presets("old {verb} {name} pad") == no_preset(name) }

    expect presets("old {verb} pad ../warm").exit_code == 2
    expect output("old load pad") == reduced_pad
  })
}
