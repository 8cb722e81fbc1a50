// What `startup` does and reports for a preset that has its own files.
import server/scenarios { read_file, read_file_bytes, remove_file, write_file }
import ./helpers { output, presets, under_old_firmware, with_pad }
import ./samples { failure, restored, stderr_of, unreadable_rich }

test "startup folds in edits, imports new patches and then has nothing to do" with scenarios {
  with_pad(() => {
    under_old_firmware(["change pad 'resonance 127' 'route 1 lfo pitch 10'"])
    under_old_firmware(["change bass.2 'drive 10'"])
    expect output("startup") == """
      bass.2: made under the old firmware
      pad: edited under the old firmware
        resonance 3003 slew=5 -> resonance 16383 slew=5
        route 1 lfo pitch 301 via=wheel -> route 1 lfo pitch 1300 via=wheel
      """
    expect output("load bass.2") == "drive 1290"

    rich = read_file_bytes("bank/pad.preset")
    expect output("startup") == "bass.2: in step\npad: in step"
    expect read_file_bytes("bank/pad.preset") == rich
  })
}

test "startup makes a lost companion again" with scenarios {
  with_pad(() => {
    companion = read_file_bytes("bank/pad.pat")
    remove_file("bank/pad.pat")
    expect output("startup") == "pad: {restored}"
    expect read_file_bytes("bank/pad.pat") == companion
  })
}

test "startup discards the saves that never took effect" with scenarios {
  with_pad(() => {
    write_file("bank/pad.pending-b", "PA")
    write_file("bank/bass.pending-a", "")
    expect output("startup") == """
      bass: discarded a save that stopped before it took effect
      pad: discarded a save that stopped before it took effect
      pad: in step
      """
    expect output("startup") == "pad: in step"
  })
}

test "startup goes on past the files that it can't read, and leaves them alone" with scenarios {
  with_pad(() => {
    strangers = ["a.pat", "b.preset", "._pad.pat", "notes.txt"]
    for file in strangers { write_file("bank/{file}", "?") }
    ended = presets("startup")
    expect (ended.exit_code, ended.stdout) == (1, "pad: in step\n")
    expect ended.stderr == stderr_of([
      failure(1, "a.pat is damaged, and has no rich preset to make it from"),
      unreadable_rich("b"),
    ])
    for file in strangers { expect read_file("bank/{file}") == "?" }
  })
}
