// A bank is a folder of presets. This module reads its files, and carries out a save's steps.
import file_changes
import file_details
import io
import ./patch
import ./preset { Preset }
import ./recovery { Companion, Files, MoveStep, Record, Side, Step }

// Hidden names are left to temporary files, and to what other systems put on a card.
pub type Name = Text where is_name(it), "can't be empty, start with a dot or contain a slash"

fn is_name(text: Str) -> Bool {
  not (text.is_empty() or text.starts_with(".") or text.has('/'))
}

pub type Trouble =
  | unreadable_rich(Name)
  | linked(Name, List<Text>)    // These files of its are symbolic links.
  | companion_behind(io.Error)  // The save took effect, but a later step failed.
  | changed(Name)               // Another program changed the files without taking the lock.
  | held_up(Text)               // A preset has to wait for a new name that failed.

pub fn Trouble.message(self) -> Text {
  match self {
    :unreadable_rich(name) =>
      "{name}.preset is damaged or from a later firmware. Move it away to use the companion"
    :linked(name, links) => {
      what = if links.size == 1 { "is a symbolic link" } else { "are symbolic links" }
      "{name} is left as it is, since {links.join(" and ")} {what}"
    }
    :companion_behind(failure) =>
      "the sound is saved, but the old firmware may not have it yet: {failure.unquoted()}"
    :changed(name) => "the bank changed while {name} was being taken in"
    :held_up(message) => message
  }
}

// Returns the message of a failure that has been caught, given as `() => fail e`.
pub fn explain(failure: fn() -> Text fails Trouble | io.Error) -> Text {
  failure() catch e {
    match e {
      Trouble(trouble) => trouble.message()
      io.Error(error) => error.unquoted()
    }
  }
}

pub unique type Bank { folder: Path, _lock: io.Lock }

pub fn open_to_read(folder: Path) -> Bank {
  lock = io.lock("{folder}/", shared: true)

  // Don't show a save that a power cut would take back. But a failing disk's sounds should still
  // load, so that they can be rescued.
  io.sync(folder) catch e {
    Log.line("presets: the latest save may not outlast a power cut: {e}")
  }

  Bank { folder, _lock: lock }
}

pub fn open_to_edit(folder: Path) -> Bank {
  lock = io.lock("{folder}/")

  // A run that was killed may have left a rename that a power cut would undo. Don't build on that.
  io.sync(folder)
  Bank { folder, _lock: lock }
}

pub fn companion_path(folder: Path, name: Name) -> Path { "{folder}/{name}.pat" }
fn Bank.rich_path(self, name: Name) -> Path { "{@folder}/{name}.preset" }

fn Bank.pending_path(self, name: Name, side: Side) -> Path {
  "{@folder}/{name}.pending-{side.name}"
}

// Returns every name that has a preset's file, in order.
pub fn Bank.names(self) -> List<Name> {
  var names = Set<Name>()
  for file in io.list_names(@folder) {
    (stem, some("preset" | "pat" | "pending-a" | "pending-b")) = file.cut_last('.') else continue
    if Name.of(stem) is some(name) { names.add(name) }
  }

  names.keys().sorted()
}

// Returns the names that have a companion's file and no rich one, in order.
pub fn Bank.names_with_no_rich_file(self) -> List<Name> {
  files = Set.of(io.list_names(@folder))
  var names = List<Name>()
  for file in files {
    stem = file.strip_suffix(".pat") else continue
    if not files.has("{stem}.preset") and Name.of(stem) is some(name) { names.push(name) }
  }

  names.sorted()
}

pub fn read_companion(folder: Path, name: Name) -> Companion {
  path = companion_path(folder, name)
  file = io.read(path, patch.file_size) catch e {
    if e.reason is not :missing | :too_large { fail e }

    // A link that leads nowhere can't be read, but it's there.
    return if io.exists(path) { :damaged } else { :missing }
  }

  :whole(patch.decode(file) else return :damaged)
}

pub fn Bank.read(self, name: Name) -> Files {
  // A file counts as missing only if nothing has its name. A read that fails doesn't show that.
  claim if succeeds and result.record is none { io.exists(@rich_path(name)) returned false }
  claim if succeeds and result.companion is :missing {
    io.exists(companion_path(@folder, name)) returned false
  }

  // The files are the name's own. Through a link, they'd be judged without their pending file.
  claim if succeeds {
    is_no_link(@rich_path(name)) and is_no_link(companion_path(@folder, name))
  }

  var links = List<Text>()
  if is_link(@rich_path(name)) { links.push("{name}.preset") }
  if is_link(companion_path(@folder, name)) { links.push("{name}.pat") }
  if not links.is_empty() { fail Trouble.linked(name, links) }

  var files = Files { record: @read_record(name), companion: read_companion(@folder, name) }
  for side in Side.all {
    files.has_pending[Int(side)] = io.exists(@pending_path(name, side))
  }

  files
}

spec fn is_no_link(path: Path) -> Bool {
  any file_details.metadata(seen, follows) returned found {
    identical(seen, path) and not follows and found?.kind != :link
  }
}

fn is_link(path: Path) -> Bool { file_details.metadata(path, false)?.kind == :link }

// A rich file that we can't read may be from a later firmware, so it never counts as missing.
fn Bank.read_record(self, name: Name) -> Record? {
  path = @rich_path(name)
  file = io.read(path, recovery.max_file_size) catch e {
    if e.reason is not :missing | :too_large { fail e }
    if io.exists(path) { fail Trouble.unreadable_rich(name) }
    return none
  }

  recovery.decode(file) else fail Trouble.unreadable_rich(name)
}

// `files` has to be what `read` returned since the bank was opened.
pub fn Bank.save(self, name: Name, files: Files, saved: Preset) {
  claim never uses files except [Bank.perform]

  // It takes just the steps that crash_proofs.stet is about, in order, and stops if one fails.
  claim before Bank.perform(_, performed_on, step) {
    performed_on == name
      and files.steps_to_save(saved).get(Bank.perform.calls.size) == step
      and Bank.perform never failed
  }

  claim if succeeds {
    Bank.perform.calls.size == files.steps_to_save(saved).size and Bank.perform never failed
  }

  var is_committed = false
  for step in files.steps_to_save(saved) {
    @perform(name, step) catch e {
      if is_committed { fail Trouble.companion_behind(e) }
      fail e
    }

    if step is :commit(_) { is_committed = true }
  }
}

// Moves a renamed preset to its new name. `moved` and `files` are what `read` returned for the two.
pub fn Bank.move(self, former: Name, moved: Files, name: Name, files: Files) {
  proved require files.new_companion() is some(companion) and moved.missing_companion() == companion
  claim never uses files except [Bank.perform_move]

  // Like a save, it takes just the model's steps, in order, and stops if one fails.
  claim before Bank.perform_move(_, from, to, step) {
    (from, to) == (former, name)
      and moved.steps_to_move().get(Bank.perform_move.calls.size) == step
      and Bank.perform_move never failed
  }

  claim if succeeds {
    Bank.perform_move.calls.size == moved.steps_to_move().size and Bank.perform_move never failed
  }

  for step in moved.steps_to_move() { @perform_move(former, name, step) }
}

fn Bank.perform_move(self, former: Name, name: Name, step: MoveStep) {
  match step {
    :at_new(inner) => @perform(name, inner)
    :at_former(inner) => @perform(former, inner)
    :hand_over => io.rename(@rich_path(former), @rich_path(name))
  }
}

// `files` has to be what `read` returned since the bank was opened.
pub fn Bank.delete(self, name: Name, files: Files) {
  claim never uses files except [Bank.perform]

  // Like a save, it takes just the model's steps, in order, and stops if one fails.
  claim before Bank.perform(_, performed_on, step) {
    performed_on == name
      and files.steps_to_delete().get(Bank.perform.calls.size) == step
      and Bank.perform never failed
  }

  claim if succeeds {
    Bank.perform.calls.size == files.steps_to_delete().size and Bank.perform never failed
  }

  for step in files.steps_to_delete() { @perform(name, step) }
}

// Removes the pending file of a save that never took effect.
pub fn Bank.discard(self, name: Name, files: Files, side: Side) {
  proved require files.abandoned_sides().has(side)
  claim never uses files except [Bank.perform]
  claim before Bank.perform(_, performed_on, step) { performed_on == name and step == :clear(side) }

  @perform(name, :clear(side))
}

// Each of these calls syncs what it has changed before it returns.
fn Bank.perform(self, name: Name, step: Step) {
  match step {
    :set_aside => @set_companion_aside(name)
    :clear(side) => @remove_pending(name, side)
    :stage(side, companion) =>
      io.stage(companion_path(@folder, name), companion.encode(), at: @pending_path(name, side))
    :commit(record) => @write_record(name, record)
    :publish(side) => io.rename(@pending_path(name, side), companion_path(@folder, name))
    :remove_companion => io.remove(companion_path(@folder, name))
    :remove_record => io.remove(@rich_path(name))
  }
}

fn Bank.write_record(self, name: Name, record: Record) {
  (path, file) = (@rich_path(name), record.encode())
  if file.size > recovery.max_file_size { fail io.error(path, :too_large) }
  io.save(path, file)
}

fn Bank.remove_pending(self, name: Name, side: Side) {
  pending = @pending_path(name, side)
  if io.exists(pending) { io.remove(pending) }
}

// Removes the hidden files that a crash during a `commit` leaves.
pub fn Bank.remove_temporary_files(self) { _ = file_changes.remove_temps(@folder) }

fn Bank.set_companion_aside(self, name: Name) {
  var number = 1
  while io.exists("{@folder}/{name}.damaged-{number}") { number += 1 }
  kept = "{name}.damaged-{number}"
  io.rename_new(companion_path(@folder, name), "{@folder}/{kept}")
  Log.line("presets: a damaged companion was kept as {kept}")
}
