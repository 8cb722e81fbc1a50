// Proofs about a save, a startup, a renamed preset's move or a delete that stops after any step, on
// a model of the disk. They start from any files at all, so they also cover a crash during the
// recovery from another.
import ./patch { Patch }
import ./preset { Preset }
import ./recovery { Companion, Files, MoveStep, Side, Step }

// `staged` is what each side's pending file holds. Nothing reads a pending file, so a torn `stage`
// leaves the same `files` as a whole one does.
pub data Model { files: Files, staged: [Companion; 2] }

// What a run has done to the disk so far.
data Run {
  disk: Model,
  set_aside: Companion = :missing,  // what it moved to a name of its own
  is_committed: Bool = false,
  is_finished: Bool = false,
}

fn Run.apply(edit self, step: Step) {
  edit files = @disk.files
  edit staged = @disk.staged
  match step {
    :set_aside => @set_aside = replace(edit files.companion, :missing)
    :clear(side) => {
      files.has_pending[Int(side)] = false
      staged[Int(side)] = :missing
    }
    :stage(side, companion) => {
      files.has_pending[Int(side)] = true
      staged[Int(side)] = :whole(companion)
    }
    :commit(record) => {
      files.record = record
      @is_committed = true
    }
    :publish(side) => {
      files.has_pending[Int(side)] = false
      files.companion = replace(edit staged[Int(side)], :missing)
    }
    :remove_companion => files.companion = :missing
    :remove_record => files.record = none
  }
}

fn applied(take before: Model, step: Step) -> Model {
  var run = Run { disk: before }
  run.apply(step)
  run.disk
}

// No save or delete has more steps than this. The proofs about finished ones show that.
const max_steps = 6

pub type StepsDone = Int where 0 <= it <= max_steps

fn stopped(before: Model, steps: [Step], done: StepsDone) -> Run {
  var run = Run { disk: before, is_finished: done >= steps.size }
  for at in 0..max_steps {
    if at < done and at < steps.size { run.apply(steps[at]) }
  }

  run
}

// Saves

fn stopped_save(before: Model, saved: Preset, done: StepsDone) -> Run {
  stopped(before, before.files.steps_to_save(saved), done)
}

pub proof fn both_firmwares_load_a_whole_preset(before: Model, saved: Preset, done: StepsDone) {
  spec run = stopped_save(before, saved, done)
  spec after = run.disk.files
  claim after.companion.loaded() == before.files.companion.loaded()
    or after.companion == :whole(saved.sound.reduced())
  claim after.recover() == before.files.recover() or after.recover()?.preset == saved
}

pub proof fn stale_companion_never_wins(before: Model, saved: Preset, done: StepsDone) {
  spec run = stopped_save(before, saved, done)
  spec found = run.disk.files.recover()
  claim if run.is_committed { found?.preset == saved }
  claim if run.is_committed {
    found?.verdict == if run.is_finished { :in_step } else { :interrupted }
  }
}

pub proof fn finished_save_leaves_nothing_to_do(before: Model, saved: Preset) {
  spec run = stopped_save(before, saved, max_steps)
  spec after = run.disk.files
  claim run.is_finished and run.is_committed
  claim after.companion == :whole(saved.sound.reduced()) and after.has_pending == [false, false]
}

pub proof fn damaged_companion_is_never_lost(before: Model, saved: Preset, done: StepsDone) {
  spec run = stopped_save(before, saved, done)
  claim if before.files.companion is :damaged {
    run.disk.files.companion is :damaged or run.set_aside is :damaged
  } else {
    run.set_aside is :missing
  }
}

// main.stet claims that every save but `inherit`'s own meets this `require`.
pub proof fn no_earlier_sound_is_lost_or_doubled(before: Model, saved: Preset, done: StepsDone) {
  require saved.earlier == (before.files.recover()?.preset.earlier else [])

  spec after = stopped_save(before, saved, done).disk.files
  claim (after.recover()?.preset.earlier else []) == saved.earlier

  both_firmwares_load_a_whole_preset(before, saved, done)
}

// Edits are measured from just the companion that the old firmware was left with, or from a blank
// patch if it was left with none.
pub proof fn edits_are_told_from_crashes(
  before: Model,
  saved: Preset,
  done: StepsDone,
  edited: Patch,
) {
  spec run = stopped_save(before, saved, done)
  spec after = run.disk.files
  spec found = Files { ..after, companion: :whole(edited) }.recover()
  claim if not run.is_committed {
    found == Files { ..before.files, companion: :whole(edited) }.recover()
  }

  spec given = after.companion.loaded() else Patch {}
  claim if run.is_committed { found?.preset == saved.folded(given, edited) }

  // The report never passes an edit off as a crash, or speaks of a companion that wasn't there.
  spec is_news = edited != saved.sound.reduced() or found?.preset != saved
  claim if run.is_committed and edited != given and is_news {
    found?.verdict
      == if run.is_finished {
        :edited
      } else if after.companion is :missing {
        :made_anew
      } else {
        :stale_and_edited
      }
  }
}

// Startup, which discards abandoned pending files, and then saves the preset unless it's in step

fn discarded(before: Model, side: Side) -> Files { applied(before, :clear(side)).files }

// So startup can stop after any discard, or go on with the files as it read them.
pub proof fn discarding_changes_nothing(
  before: Model,
  side: Side,
  companion: Companion,
  saved: Preset,
) {
  require before.files.abandoned_sides().has(side)

  spec after = discarded(before, side)
  claim after.record == before.files.record and after.companion == before.files.companion

  // That's so whatever the old firmware does to the companion next.
  claim Files { ..after, companion }.recover() == Files { ..before.files, companion }.recover()
  claim after.steps_to_save(saved) == before.files.steps_to_save(saved)
  claim after.abandoned_sides().has(side.other())
    == before.files.abandoned_sides().has(side.other())
}

pub proof fn stopped_startup_loads_the_same_preset(before: Model, found: Preset, done: StepsDone) {
  require before.files.recover()?.preset == found

  claim stopped_save(before, found, done).disk.files.recover()?.preset == found

  both_firmwares_load_a_whole_preset(before, found, done)
}

pub proof fn preset_in_step_needs_no_save(files: Files, side: Side) {
  spec found = files.recover()
  claim if found is some(settled) and settled.verdict is :in_step {
    files.record?.preset == settled.preset
      and files.companion == :whole(settled.preset.sound.reduced())
      and files.abandoned_sides().has(side) == files.has_pending[Int(side)]
  }
}

// New names

// A renamed preset's move changes the files of two names.
pub data Pair { former: Model, renamed: Model }

fn Pair.apply(edit self, step: MoveStep) {
  match step {
    :at_new(inner) => @renamed = applied(@renamed, inner)
    :at_former(inner) => @former = applied(@former, inner)
    :hand_over => @renamed.files.record = @former.files.record.take()
  }
}

const max_move_steps = 7

pub type MoveStepsDone = Int where 0 <= it <= max_move_steps

fn stopped_move(before: Pair, done: MoveStepsDone) -> Pair {
  steps = before.former.files.steps_to_move()
  var pair = copy before
  for at in 0..max_move_steps {
    if at < done and at < steps.size { pair.apply(steps[at]) }
  }

  pair
}

// Bank.move requires this of the files.
spec fn is_rename(pair: Pair) -> Bool {
  pair.renamed.files.new_companion() is some(companion)
    and pair.former.files.missing_companion() == companion
}

// Either the two names look just as they did to the rules, or the new one alone has the preset.
pub proof fn renamed_preset_has_one_name(before: Pair, done: MoveStepsDone) {
  require is_rename(before)

  spec after = stopped_move(before, done)
  claim if after.renamed.files.record is none {
    after.former.files == before.former.files
      and after.renamed.files.companion == before.renamed.files.companion
  } else {
    after.former.files.recover() is none
      and after.renamed.files.recover()?.preset == before.former.files.record?.preset
      and after.renamed.files.companion is :whole(_)
  }

  // Later edits are measured from the companion that the old firmware has.
  claim if after.renamed.files.record is not none {
    after.renamed.files.given() == after.renamed.files.companion.loaded()
  }
}

pub proof fn finished_move_leaves_nothing_to_do(before: Pair) {
  require is_rename(before)

  spec after = stopped_move(before, max_move_steps)
  claim after.former.files == Files {}
  claim after.renamed.files.recover()?.verdict == :in_step
    and after.renamed.files.has_pending == [false, false]
}

// A copy or an import is still the same new name, or has just the sound that it was to get.
pub proof fn stopped_copy_is_new_or_whole(before: Model, saved: Preset, done: StepsDone) {
  require before.files.new_companion() == saved.sound.reduced()

  spec after = stopped_save(before, saved, done).disk.files
  claim after.companion == before.files.companion
  claim after.record is none or after.recover()?.preset == saved

  stale_companion_never_wins(before, saved, done)
}

// Deletes

fn stopped_delete(before: Model, done: StepsDone) -> Run {
  stopped(before, before.files.steps_to_delete(), done)
}

// The name's files are as if it had never been used, so nothing can come back or be handed on.
pub proof fn finished_delete_leaves_nothing(before: Model) {
  spec run = stopped_delete(before, max_steps)
  claim run.is_finished and run.disk.files == Files {}
}

// What's left is never a coarse import, or a sound that a stale companion has overridden.
pub proof fn stopped_delete_leaves_all_or_nothing(before: Model, done: StepsDone) {
  spec after = stopped_delete(before, done).disk.files
  claim after.companion == before.files.companion or after.companion is :missing
  claim if after.recover() is some(left) {
    left.preset == before.files.recover()?.preset
      or (before.files.unsaved_fold() is not none and left.preset == before.files.record?.preset)
  } else {
    after.companion is not :whole(_)
  }
}

// So once the waiting edits are saved, a delete that stops loses nothing.
pub proof fn finished_save_leaves_no_unsaved_fold(before: Model, saved: Preset) {
  claim stopped_save(before, saved, max_steps).disk.files.unsaved_fold() is none

  stale_companion_never_wins(before, saved, max_steps)
}

pub proof fn delete_keeps_a_damaged_companion(before: Model, done: StepsDone) {
  require before.files.companion is :damaged

  spec run = stopped_delete(before, done)
  claim run.disk.files.companion is :damaged or run.set_aside is :damaged
}
