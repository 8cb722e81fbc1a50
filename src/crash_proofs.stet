// Proofs about a save that stops after any of its steps, on a model of the disk. They start from
// any files at all, so they also cover a crash during the recovery from another.
import ./patch { Patch }
import ./preset { Preset }
import ./recovery { Files, Step }

// `staged` is what each side's pending file holds, which is none if it's torn.
pub data Model { files: Files, staged: [Patch?; 2] }

fn Model.apply(edit self, step: Step) {
  match step {
    :clear(side) => {
      @files.has_pending[Int(side)] = false
      @staged[Int(side)] = none
    }
    :stage(side, companion) => {
      @files.has_pending[Int(side)] = true
      @staged[Int(side)] = companion
    }
    :commit(record) => @files.record = record
    :publish(side) => {
      @files.has_pending[Int(side)] = false
      @files.companion = @staged[Int(side)].take()
    }
  }
}

const steps_to_commit = 3
const step_count = 5

pub type StepsDone = Int where 0 <= it <= step_count

// Returns the files that a save leaves. Nothing reads a pending file, so a torn `stage` leaves the
// same ones as a whole one does.
fn stopped_save(before: Model, saved: Preset, done: StepsDone) -> Files {
  steps = before.files.steps_to_save(saved)
  var disk = copy before
  for at in 0..step_count {
    if at < done { disk.apply(steps[at]) }
  }

  disk.files
}

pub proof fn both_firmwares_load_a_whole_preset(before: Model, saved: Preset, done: StepsDone) {
  spec after = stopped_save(before, saved, done)
  claim after.companion == before.files.companion or after.companion == saved.sound.reduced()
  claim after.recover() == before.files.recover() or after.recover()?.preset == saved
}

pub proof fn stale_companion_never_wins(before: Model, saved: Preset, done: StepsDone) {
  require done >= steps_to_commit

  spec found = stopped_save(before, saved, done).recover()
  claim found?.preset == saved
  claim found?.verdict == if done == step_count { :in_step } else { :interrupted }
}

pub proof fn finished_save_leaves_nothing_to_do(before: Model, saved: Preset) {
  spec after = stopped_save(before, saved, step_count)
  claim before.files.steps_to_save(saved).size == step_count
  claim after.companion == saved.sound.reduced() and after.has_pending == [false, false]
}

// Edits are measured from just the companion that the old firmware was left with, or from a blank
// patch if it was left with none.
pub proof fn edits_are_told_from_crashes(
  before: Model,
  saved: Preset,
  done: StepsDone,
  edited: Patch,
) {
  spec after = stopped_save(before, saved, done)
  spec found = Files { ..after, companion: edited }.recover()
  claim if done < steps_to_commit {
    found == Files { ..before.files, companion: edited }.recover()
  }

  spec given = after.companion else Patch {}
  claim if done >= steps_to_commit { found?.preset == saved.folded(given, edited) }

  // The report never passes an edit off as a crash, or speaks of a companion that wasn't there.
  claim if done >= steps_to_commit and edited != given and edited != saved.sound.reduced() {
    found?.verdict
      == if done == step_count {
        :edited
      } else if after.companion is none {
        :made_anew
      } else {
        :stale_and_edited
      }
  }
}
