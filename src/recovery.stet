// How a preset is saved, and how the files that a save leaves are read afterward.
//
// Contents alone can't tell a crash from an edit, since a musician may turn the knobs back to just
// where a stale companion would have them. So a save writes the new companion as a pending file,
// commits the rich file, and only then renames the pending file over the companion. That one rename
// both updates the companion and removes the evidence that it was stale.
import bytes { Bytes }
import ./patch { Patch }
import ./preset { Preset }
import ./seal
import ./sound { Sound }

// Saves alternate between two names for their pending file. So a save that hasn't committed can't
// disturb the evidence of the one before it, or be taken for it.
pub type Side = a | b

pub fn Side.other(self) -> Side {
  if self is :a { :b } else { :a }
}

// What a rich file holds.
pub data Record {
  preset: Preset,
  side: Side,
  replaced: Patch?,  // the companion that this save found, whose edits are already in the preset
}

pub Record is Bytes { is_saved = true }

// Only the list of ambiguous routes has no limit of its own, and this has room for over 100,000.
pub const max_file_size = 16 * 1024 * 1024

pub fn Record.encode(self) -> List<u8> {
  claim decode(result) == self

  seal.wrap(:rich, bytes.encode(self))
}

pub fn decode(file: [u8]) -> Record? { bytes.try_decode<Record>(try seal.unwrap(:rich, file)) }

pub type Companion = missing | damaged | whole(Patch)

// Returns what the old firmware loads.
pub fn Companion.loaded(self) -> Patch? {
  :whole(found) = self else return none
  found
}

// What's on the disk for one preset.
pub data Files {
  record: Record? = none,
  companion: Companion = :missing,
  has_pending: [Bool; 2] = [false; 2],  // for each side
}

// Returns the companion of a new name, which is a whole one that has no rich file.
pub fn Files.new_companion(self) -> Patch? {
  if @record is none { @companion.loaded() } else { none }
}

// Returns the companion that this preset last gave the old firmware, which a crash may have left
// stale.
pub fn Files.given(self) -> Patch? {
  record = try @record
  if @is_interrupted() { record.replaced } else { record.preset.sound.reduced() }
}

// Returns that companion if it's gone, as it is after a rename.
pub fn Files.missing_companion(self) -> Patch? {
  if @companion is :missing { @given() } else { none }
}

pub table Verdict  | explanation: Str {
  in_step          | "in step"
  interrupted      | "a save was interrupted, and the newer sound stands"
  edited           | "edited under the old firmware"
  stale_and_edited | "a save was interrupted, and then the old firmware edited the stale companion"
  made_anew        | "a save was interrupted and left no companion, and then the old firmware made one"
  imported         | "made under the old firmware"
  companion_lost   | "the companion was missing or damaged, and the rich preset stands"
}

pub data Recovery { verdict: Verdict, preset: Preset }

// Returns the preset with its waiting edits folded in, if it has any that the rich file lacks.
pub fn Files.unsaved_fold(self) -> Preset? {
  claim if @record is some(record) { (result else record.preset) == @recover()?.preset }
  claim result is none or result != @record?.preset

  (record, found) = (try @record, try @recover())
  if found.preset == record.preset { none } else { found.preset }
}

// Returns the preset that the new firmware loads, and why, or none if there's no preset.
pub fn Files.recover(self) -> Recovery? {
  claim (result is none) == (@record is none and @companion is not :whole(_))

  // Startup saves this preset over both files, so one that's there by itself has to survive in it.
  claim if @record is some(record) and @companion is not :whole(_) {
    result?.preset == record.preset
  }

  claim if @record is none { result?.preset.sound.reduced() == @companion.loaded() }

  // What the rich file lists stays listed, whatever became of the companion.
  claim if @record?.preset.ambiguities is some(listed) {
    result is some(found) and found.preset.ambiguities.first_items(listed.size) == listed
  }

  // If the sound isn't the rich file's, that one is now the newest earlier sound, and the others
  // each move back one place, as far as the eighth. Nothing else makes or removes one.
  claim if @record?.preset is some(had) and result?.preset is some(now) {
    if now.sound == had.sound {
      now.earlier == had.earlier
    } else {
      now.earlier.size == min(had.earlier.size + 1, 8)
        and now.earlier[0] == had.sound
        and every at in 1..now.earlier.size { now.earlier[at] == had.earlier[at - 1] }
    }
  }

  claim if @record is none and result is some(imported) { imported.preset.earlier.is_empty() }

  record = @record else return Recovery {
    verdict: :imported,
    preset: Preset { sound: Sound.from_patch(try @companion.loaded()) },
  }

  is_interrupted = @is_interrupted()
  found = @companion.loaded() else {
    verdict: Verdict = if is_interrupted and record.replaced is none {
      :interrupted
    } else {
      :companion_lost
    }

    return Recovery { verdict, preset: record.preset }
  }

  current = record.preset.sound.reduced()

  // If the old firmware was left with no companion, it started from a blank patch.
  base = if is_interrupted { record.replaced else Patch {} } else { current }
  folded = record.preset.folded(base, found)

  // An edit can end at just what the newer sound reduces to, and still leave a route to be listed.
  is_edited = found != base and (found != current or folded != record.preset)
  Recovery {
    verdict: judge(is_interrupted, is_edited, record.replaced is not none),
    preset: folded,
  }
}

table judge(is_interrupted: Bool, is_edited: Bool, had_companion: Bool) -> Verdict {
  false | false | _     => :in_step
  true  | false | _     => :interrupted
  false | true  | _     => :edited
  true  | true  | true  => :stale_and_edited
  true  | true  | false => :made_anew
}

// Returns the sides whose pending files are from a save that never took effect. While a committed
// save is unfinished, there's no telling, and finishing it removes the other file anyway.
pub fn Files.abandoned_sides(self) -> List<Side> {
  // Removing them never removes the evidence that the companion is stale.
  claim if @record is some(record) { not result.has(record.side) }

  if @is_interrupted() { return [] }
  Side.all.filter(side => @has_pending[Int(side)])
}

fn Files.is_interrupted(self) -> Bool { @record is some(record) and @has_pending[Int(record.side)] }

// Each step has to be durable before the next one starts. All but `stage` are atomic.
pub type Step =
  | set_aside           // Rename the companion to a name that's free.
  | clear(Side)         // Remove the pending file, if there is one.
  | stage(Side, Patch)  // Write the pending file.
  | commit(Record)      // Replace the rich file. This is when the save takes effect.
  | publish(Side)       // Rename the pending file over the companion.
  | remove_companion
  | remove_record

pub fn Files.steps_to_save(self, saved: Preset) -> List<Step> {
  side = @record?.side.other() else :a
  var steps: List<Step> = [
    :clear(side),
    :stage(side, saved.sound.reduced()),
    :commit(Record { preset: saved, side, replaced: @companion.loaded() }),
    :clear(side.other()),
    :publish(side),
  ]

  // A damaged companion may hold part of an edit, so it's kept.
  if @companion is :damaged { steps.insert(0, :set_aside) }
  steps
}

// The rich file goes last, since a companion that outlived it would be imported.
pub fn Files.steps_to_delete(self) -> List<Step> {
  companion_step: Step = if @companion is :damaged { :set_aside } else { :remove_companion }

  // Without its pending file, a stale companion would look like an edit.
  if @is_interrupted() {
    return [companion_step, :clear(:a), :clear(:b), :remove_record]
  }

  [:clear(:a), :clear(:b), companion_step, :remove_record]
}

// A renamed preset's files go to its new name by these steps, each durable before the next.
pub type MoveStep =
  | at_new(Step)
  | at_former(Step)
  | hand_over  // Rename the rich file. This is when the move takes effect.

// `self` is the former name's files. No file of the new name's counts until it has a rich file, so
// the evidence that its companion is stale, or isn't, is put in place first.
pub fn Files.steps_to_move(self) -> List<MoveStep> {
  if @record is some(record) and @is_interrupted() {
    return [
      :at_new(:clear(:a)),
      :at_new(:clear(:b)),
      :at_new(:stage(record.side, record.preset.sound.reduced())),
      :hand_over,
      :at_new(:publish(record.side)),
      :at_former(:clear(:a)),
      :at_former(:clear(:b)),
    ]
  }

  [
    :at_new(:clear(:a)),
    :at_new(:clear(:b)),
    :hand_over,
    :at_former(:clear(:a)),
    :at_former(:clear(:b)),
  ]
}
