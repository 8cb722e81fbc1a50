// Which presets have to wait for a new name that couldn't be taken in. That name is judged again
// next time, by contents alone, so until then its source has to stay recognizable.
//
// Startup and the other commands hold up different presets, on purpose:
// - `save`, `change`, `dismiss`, `inherit` and `delete` may do anything to a preset. So they wait
//   if the new name may have come from it at all.
// - Startup saves only what already loads, which is often harmless, as when it finishes an
//   interrupted save. So it waits only if that save could change what the new name is taken for.
import ./bank { Name }
import ./intake { Intake }
import ./patch { Patch }
import ./recovery { Files }

// What couldn't be taken in.
pub type Blocker =
  | new_name(Name)
  | rename_from(Name)  // the held-up name itself, which is taken for a rename of this one
  | all_new_names      // A read failed, so none of them could be judged.

pub fn held_up(name: Name, blocker: Blocker, reason: Str) -> bank.Trouble {
  what: Text = match blocker {
    :new_name(failed) => failed
    :rename_from(former) => "its rename from {former}"
    :all_new_names => "the new names"
  }

  :held_up("{name} is left as it is, since {what} couldn't be taken in: {reason}")
}

// The commands' rule: this fails if another name that wasn't taken in may have come from this
// preset.
pub fn check_command_may_change(taken: Intake, name: Name, files: Files) {
  claim if succeeds and taken.copies_fit() { taken.spares(name, files) }

  if taken.read_failure is some(reason) { fail held_up(name, :all_new_names, reason) }
  for failed, reason in taken.failures {
    if failed != name and may_be_source(files, taken.new_names[failed]) {
      fail held_up(name, :new_name(failed), reason)
    }
  }
}

fn may_be_source(files: Files, new_files: Files) -> Bool {
  record = files.record else return false
  [
    files.given(),
    files.companion.loaded(),
    record.preset.sound.reduced(),
    files.recover()?.preset.sound.reduced(),
  ].has(new_files.new_companion())
}

// Startup's rule: this fails if bringing this preset into step could change what a name that's
// still new is taken for.
pub fn check_startup_may_save(taken: Intake, name: Name, files: Files) {
  affected = companion_affected_by_startup(files) else return
  if taken.read_failure is some(reason) { fail held_up(name, :all_new_names, reason) }
  if taken.failed_by_companion.get(affected) is some(failed) {
    fail held_up(name, :new_name(failed), taken.failures[failed])
  }
}

// Returns the companion, if there is one, that a new name could be judged differently by once
// startup has saved this preset.
fn companion_affected_by_startup(files: Files) -> Patch? {
  record = files.record else return files.new_companion()

  // Making a companion again decides whether the preset can have been renamed.
  if files.companion is not :whole(_) { return files.given() }

  // A fold ends the offer of the sound from before it.
  if files.recover()?.preset.sound == record.preset.sound { return none }
  record.preset.sound.reduced()
}
