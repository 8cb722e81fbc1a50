// What the new firmware does as it starts: it brings each preset's two files back into step.
import io
import printf
import ./bank { Bank, Name }
import ./notation

pub data Report { text: Text = "", failures: List<Text> = [] }

// A preset that fails doesn't hold up the others.
pub fn run(folder: Path) -> Report {
  presets = bank.open_to_edit(folder)
  var report = Report {}
  for name in presets.names() {
    settle(presets, name, edit report) catch e {
      report.failures.push(match e {
        bank.Trouble(trouble) => trouble.message()
        io.Error(failure) => failure.unquoted()
      })
    }
  }

  presets.remove_temporary_files() catch e { report.failures.push(e.unquoted()) }
  report
}

fn settle(presets: Bank, name: Name, edit report: Report) {
  // Startup saves just what `load` would have shown.
  claim before Bank.save(_, _, files, saved) { saved == files.recover()?.preset }

  title = printf.replace_control_chars(name)
  files = presets.read(name)
  for side in files.abandoned_sides() {
    presets.discard(name, files, side)
    report.text.add("{title}: discarded a save that stopped before it took effect\n")
  }

  found = files.recover() else {
    if files.companion is :damaged {
      report.failures.push("{name}.pat is damaged, and has no rich preset to make it from")
    }

    return
  }

  if found.verdict is not :in_step { presets.save(name, files, found.preset) }

  report.text.add("{title}: {found.verdict.explanation}\n")
  if files.record is some(record) {
    for line in notation.differences(record.preset.sound, found.preset.sound) {
      report.text.add("  {line}\n")
    }
  }

  report.text.add(notation.write_ambiguities(found.preset.ambiguities, "  "))
}
