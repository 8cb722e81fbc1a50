// What the new firmware does as it starts: it brings each preset's two files back into step.
import io
import printf
import ./bank { Bank, Name }
import ./hold_ups
import ./intake { Intake }
import ./notation
import ./origins { Origin }
import ./recovery { Files, Verdict }

pub data Report { text: Text = "", failures: List<Text> = [] }

const discarded = "discarded a save that stopped before it took effect"

// A preset that fails doesn't hold up the others.
pub fn run(folder: Path) -> Report {
  presets = bank.lock_to_edit(io.Folder.open_to_edit(folder))
  taken = intake.run(presets)
  var report = Report {}
  if taken.read_failure is some(message) { report.failures.push(message) }
  for name in presets.names() {
    visit(presets, name, taken, edit report) catch e {
      report.failures.push(bank.explain(() => fail e))
    }
  }

  presets.remove_temporary_files() catch e { report.failures.push(e.unquoted()) }
  report
}

fn visit(presets: Bank, name: Name, taken: Intake, edit report: Report) {
  if taken.failures.get(name) is some(message) {
    report.failures.push(message)
  } else if taken.origins.get(name) is some(origin) {
    announce(presets, name, taken.new_names[name], origin, edit report)
  } else {
    settle(presets, name, taken, edit report)
  }
}

// Reports a new name that has been taken in, whose files were `found` before that.
fn announce(presets: Bank, name: Name, found: Files, origin: Origin, edit report: Report) {
  title = printable(name)
  for _ in found.abandoned_sides() { report.text.add("{title}: {discarded}\n") }

  match origin {
    :renamed(former) => {
      listed = presets.read(name).recover()?.preset.ambiguities else []
      report.text.add("{title}: renamed from {printable(former)} under the old firmware\n")
      report.text.add(notation.write_ambiguities(listed, "  "))
    }
    :copied(offer) =>
      report.text.add("{title}: copied from {printable(offer.name)} under the old firmware\n")
    :imported(sources) => {
      report.text.add("{title}: {Verdict.imported.explanation}\n")
      if not sources.is_empty() {
        report.text.add("  could be a copy of: {printable(sources.join(", "))}\n")
      }
    }
  }
}

fn settle(presets: Bank, name: Name, taken: Intake, edit report: Report) {
  // Startup saves just what `load` would have shown.
  claim before Bank.save(_, _, files, saved) { saved == files.recover()?.preset }

  title = printable(name)
  files = presets.read(name)
  for side in files.abandoned_sides() {
    presets.discard(name, files, side)
    report.text.add("{title}: {discarded}\n")
  }

  found = files.recover() else {
    if files.companion is :damaged {
      file = bank.companion_file(name)
      report.failures.push("{file} is damaged, and has no rich preset to make it from")
    }

    return
  }

  if found.verdict is not :in_step {
    hold_ups.check_startup_may_save(taken, name, files)
    presets.save(name, files, found.preset)
  }

  report.text.add("{title}: {found.verdict.explanation}\n")
  if files.record is some(record) {
    report.text.add(notation.write_changes(record.preset.sound, found.preset.sound))
  }

  report.text.add(notation.write_ambiguities(found.preset.ambiguities, "  "))
}

fn printable(names: Str) -> Text { printf.replace_control_chars(names) }
