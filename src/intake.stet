// Takes in new names, which are whole companions that have no rich file. This comes before any
// other change to a bank, since a save, or a companion that's made again, can hide where one came
// from. hold_ups.stet says what has to wait if one fails.
import io
import ./bank { Bank, Name }
import ./origins { Origin, Sources }
import ./patch { Patch }
import ./preset { Preset }
import ./recovery { Files }
import ./sound { Sound }

// The new names that a command found, and what became of them.
pub data Intake {
  new_names: Map<Name, Files> = Map(),  // as they were found
  origins: Map<Name, Origin> = Map(),
  failures: Map<Name, Text> = Map(),  // why each name that failed wasn't taken in
  read_failure: Text? = none,         // why no name could be judged at all

  // This is an index of `failures`. Startup asks about every preset, and on a full disk thousands
  // of names may have failed, so it can't search them each time.
  failed_by_companion: Map<Patch, Name> = Map(),
}

// Finds the new names and their origins, and changes no file. This reads no preset's rich file
// unless there may be a new name.
pub fn survey(presets: Bank) -> Intake {
  claim if succeeds { result.copies_fit() }

  var found = Intake {}, companions = Map<Name, Patch>()
  for name in presets.names_with_no_rich_file() {
    invariant every seen, companion in companions {
      found.new_names.get(seen)?.new_companion() == companion
    }

    files = read_if_possible(presets, name) else continue
    companions[name] = files.new_companion() else continue
    found.new_names[name] = files
  }

  if companions.is_empty() { return found }

  var sources = Sources()
  for name in presets.names() {
    if companions.has(name) { continue }
    sources.add(name, read_if_possible(presets, name) else continue)
  }

  found.origins = sources.trace(companions)
  found
}

pub spec fn Intake.copies_fit(self) -> Bool {
  every name, origin in @origins {
    if origin is :copied(offer) {
      @new_names.get(name)?.new_companion() == offer.sound.reduced()
    }
  }
}

// The name has no rich file, or else every new name was judged, and no copy that failed was to get
// this preset's sound, from before or after its waiting edits. This judges the commands' rule in
// hold_ups.stet, so it uses none of that code.
pub spec fn Intake.spares(self, name: Name, files: Files) -> Bool {
  if files.record is some(record) {
    @read_failure is none and every failed, _ in @failures {
      if failed != name and @origins.get(failed) is some(:copied(offer)) {
        offer.sound != record.preset.sound and offer.sound != files.recover()?.preset.sound
      }
    }
  }
}

// Returns none if the name's own files keep it from being read, which startup reports when it gets
// there. A failing disk or a missing permission says nothing about what they hold, and leaving the
// name out could lose a rename or a copy.
fn read_if_possible(presets: Bank, name: Name) -> Files? {
  presets.read(name) catch e {
    match e {
      bank.Trouble(_) => none
      io.Error(failure) if failure.reason is :invalid | :is_folder | :not_file => none
      io.Error(failure) => fail failure
    }
  }
}

// Takes in every new name. One that fails doesn't hold up the others.
pub fn run(presets: Bank) -> Intake {
  claim result.tells_of_every_move() and result.copies_fit()

  // No failure is passed over.
  claim result.read_failure is not none or survey returned _
  claim every take_in(_, name, _) failed { result.failures.has(name) }

  var found = survey(presets) catch e { return Intake { read_failure: e.unquoted() } }
  for name, origin in found.origins {
    invariant found.tells_of_every_move()

    take_in(presets, name, origin) catch e {
      found.failures[name] = bank.explain(() => fail e)
      if found.new_names[name].new_companion() is some(companion) {
        found.failed_by_companion[companion] = name
      }
    }
  }

  found
}

spec fn Intake.tells_of_every_move(self) -> Bool {
  every moved: Name {
    @origins.get(moved) is some(:renamed(_)) or Bank.move(name: moved) never called
  }
}

fn take_in(presets: Bank, name: Name, origin: Origin) {
  // A copy or an import replaces no rich file, and leaves the old firmware the companion that it
  // had.
  claim before Bank.save(_, saved_name, files, saved) {
    saved_name == name
      and files.record is none
      and files.companion == :whole(saved.sound.reduced())
      and saved
        == Preset { sound: if origin is :copied(offer) { offer.sound } else { saved.sound } }
  }

  claim before Bank.save(_, _, files, saved) {
    origin is :copied(_) or (origin is :imported(_) and saved == files.recover()?.preset)
  }

  claim before Bank.move(_, former, _, moved_to, _) {
    moved_to == name and origin == :renamed(former)
  }

  files = presets.read(name)
  companion = files.new_companion() else fail bank.Trouble.changed(name)
  match origin {
    :renamed(former) => {
      moved = presets.read(former)
      if moved.missing_companion() != companion { fail bank.Trouble.changed(name) }
      presets.move(former, moved, name, files)
    }
    :copied(offer) => {
      if offer.sound.reduced() != companion { fail bank.Trouble.changed(name) }
      presets.save(name, files, Preset { sound: offer.sound })
    }
    :imported(_) => presets.save(name, files, Preset { sound: Sound.from_patch(companion) })
  }
}
