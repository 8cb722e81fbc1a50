// A bank is a folder of presets. This module reads its files, and carries out a save's steps.
import file_trees
import io
import ./patch
import ./preset { Preset }
import ./recovery { Companion, Files, MoveStep, Record, Side, Step }

// Hidden names are left to temporary files, and to what other systems put on a card.
pub type Name = Text where is_name(it), "can't be empty, start with a dot or contain a slash"

fn is_name(text: Str) -> Bool {
  not (text.is_empty() or text.starts_with(".") or text.has('/'))
}

// The files that make up a preset. Each is called by the preset's name and its ending.
table Kind  | ending: Str {
  rich      | ".preset"
  companion | ".pat"
  pending_a | ".pending-a"
  pending_b | ".pending-b"
}

fn Kind.file(self, name: Name) -> Text { "{name}{@ending}" }

// Returns the name that a file belongs to, if it's of this kind.
fn Kind.owner(self, file: Str) -> Name? { Name.of(try file.strip_suffix(@ending)) }

fn rich_file(name: Name) -> Text { Kind.rich.file(name) }
pub fn companion_file(name: Name) -> Text { Kind.companion.file(name) }

fn pending_file(name: Name, side: Side) -> Text {
  match side {
    :a => Kind.pending_a.file(name)
    :b => Kind.pending_b.file(name)
  }
}

// A damaged companion that has been set aside is no part of a preset, so it has no Kind.
fn damaged_file(name: Name, number: Int) -> Text { "{name}.damaged-{number}" }

pub type Trouble =
  | unreadable_rich(Name)
  | linked(Name, List<Text>)    // These files of its are symbolic links.
  | companion_behind(io.Error)  // The save took effect, but a later step failed.
  | changed(Name)               // Another program changed the files without taking the lock.
  | just_renamed(Name, Name)    // A name to delete was taken for a rename of this other one.
  | held_up(Text)               // A preset has to wait for a new name that failed.

fn Trouble.message(self) -> Text {
  match self {
    :unreadable_rich(name) =>
      "{rich_file(name)} is damaged or from a later firmware. Move it away to use the companion"
    :linked(name, links) => {
      what = if links.size == 1 { "is a symbolic link" } else { "are symbolic links" }
      "{name} is left as it is, since {links.join(" and ")} {what}"
    }
    :companion_behind(failure) =>
      "the sound is saved, but the old firmware may not have it yet: {failure.unquoted()}"
    :changed(name) => "the bank changed while {name} was being taken in"
    :just_renamed(name, former) =>
      "nothing was deleted, since {name} is taken for {former}, renamed under the old firmware. "
        + "Delete it again if you mean that preset"
    :held_up(message) => message
  }
}

// Returns the message for anything that a bank's calls can fail with. A caught failure may be of
// either type, but only a `fails` list can join two types, so pass it as `() => fail e`.
pub fn explain(failure: fn() -> Text fails Trouble | io.Error) -> Text {
  failure() catch e {
    match e {
      Trouble(trouble) => trouble.message()
      io.Error(error) => error.unquoted()
    }
  }
}

// The folder is held open, so it stays the same one even if it's moved or its path is reused.
pub unique type Bank { folder: io.Folder, _lock: io.Lock }

pub fn lock_to_read(take folder: io.Folder) -> Bank {
  lock = folder.lock(shared: true)

  // Don't show a save that a power cut would take back. But a failing disk's sounds should still
  // load, so that they can be rescued.
  folder.sync() catch e {
    Log.line("presets: the latest save may not outlast a power cut: {e}")
  }

  Bank { folder, _lock: lock }
}

pub fn lock_to_edit(take folder: io.Folder) -> Bank {
  lock = folder.lock()

  // A run that was killed may have left a rename that a power cut would undo. Don't build on that.
  folder.sync()
  Bank { folder, _lock: lock }
}

// Returns every name that has a preset's file, in order.
pub fn Bank.names(self) -> List<Name> {
  var names = Set<Name>()
  for file in @folder.list_names() {
    for kind in Kind.all {
      if kind.owner(file) is some(name) { names.add(name) }
    }
  }

  names.keys().sorted()
}

// Returns the names that have a companion's file and no rich one, in order.
pub fn Bank.names_with_no_rich_file(self) -> List<Name> {
  files = Set.of(@folder.list_names())
  var names = List<Name>()
  for file in files {
    name = Kind.companion.owner(file) else continue
    if not files.has(rich_file(name)) { names.push(name) }
  }

  names.sorted()
}

pub fn Bank.read(self, name: Name) -> Files {
  // A file counts as missing only if nothing has its name. A read that fails doesn't show that.
  claim if succeeds and result.record is none { io.Folder.stat(_, rich_file(name)) returned none }
  claim if succeeds and result.companion is :missing {
    io.Folder.stat(_, companion_file(name)) returned none
  }

  // The files are the name's own. Through a link, they'd be judged without their pending file.
  claim if succeeds {
    is_no_link(rich_file(name)) and is_no_link(companion_file(name))
  }

  (rich, companion) = (@folder.stat(rich_file(name)), @folder.stat(companion_file(name)))
  var links = List<Text>()
  if rich?.kind == :link { links.push(rich_file(name)) }
  if companion?.kind == :link { links.push(companion_file(name)) }
  if not links.is_empty() { fail Trouble.linked(name, links) }

  var files = Files {}
  if rich is not none { files.record = @read_record(name) }
  if companion is not none { files.companion = @read_companion(name) }
  for side in Side.all {
    files.has_pending[Int(side)] = @folder.exists(pending_file(name, side))
  }

  files
}

spec fn is_no_link(file: Str) -> Bool {
  any io.Folder.stat(_, seen) returned found { seen == file and found?.kind != :link }
}

// A rich file that we can't read may be from a later firmware, so it never counts as missing.
fn Bank.read_record(self, name: Name) -> Record {
  file = @folder.read(rich_file(name), recovery.max_file_size) catch e {
    if e.reason is :too_large { fail Trouble.unreadable_rich(name) }
    fail e
  }

  recovery.decode(file) else fail Trouble.unreadable_rich(name)
}

fn Bank.read_companion(self, name: Name) -> Companion {
  file = @folder.read(companion_file(name), patch.file_size) catch e {
    if e.reason is :too_large { return :damaged }
    fail e
  }

  :whole(patch.decode(file) else return :damaged)
}

// `files` has to be what `read` returned since the bank was opened.
pub fn Bank.save(self, name: Name, files: Files, saved: Preset) {
  claim never uses files except [Bank.perform]

  // It takes just the steps that crash_proofs.stet is about, in order, and stops if one fails.
  claim before Bank.perform(_, performed_on, step) {
    performed_on == name
      and files.steps_to_save(saved).get(Bank.perform.calls.size) == step
      and Bank.perform never failed
  }

  claim if succeeds {
    Bank.perform.calls.size == files.steps_to_save(saved).size and Bank.perform never failed
  }

  var is_committed = false
  for step in files.steps_to_save(saved) {
    @perform(name, step) catch e {
      if is_committed { fail Trouble.companion_behind(e) }
      fail e
    }

    if step is :commit(_) { is_committed = true }
  }
}

// Moves a renamed preset to its new name. `moved` and `files` are what `read` returned for the two.
pub fn Bank.move(self, former: Name, moved: Files, name: Name, files: Files) {
  proved require files.new_companion() is some(companion) and moved.missing_companion() == companion
  claim never uses files except [Bank.perform_move]

  // Like a save, it takes just the model's steps, in order, and stops if one fails.
  claim before Bank.perform_move(_, from, to, step) {
    (from, to) == (former, name)
      and moved.steps_to_move().get(Bank.perform_move.calls.size) == step
      and Bank.perform_move never failed
  }

  claim if succeeds {
    Bank.perform_move.calls.size == moved.steps_to_move().size and Bank.perform_move never failed
  }

  for step in moved.steps_to_move() { @perform_move(former, name, step) }
}

fn Bank.perform_move(self, former: Name, name: Name, step: MoveStep) {
  match step {
    :at_new(inner) => @perform(name, inner)
    :at_former(inner) => @perform(former, inner)
    :hand_over => @folder.rename(rich_file(former), rich_file(name))
  }
}

// `files` has to be what `read` returned since the bank was opened.
pub fn Bank.delete(self, name: Name, files: Files) {
  claim never uses files except [Bank.perform]

  // Like a save, it takes just the model's steps, in order, and stops if one fails.
  claim before Bank.perform(_, performed_on, step) {
    performed_on == name
      and files.steps_to_delete().get(Bank.perform.calls.size) == step
      and Bank.perform never failed
  }

  claim if succeeds {
    Bank.perform.calls.size == files.steps_to_delete().size and Bank.perform never failed
  }

  for step in files.steps_to_delete() { @perform(name, step) }
}

// Removes the pending file of a save that never took effect.
pub fn Bank.discard(self, name: Name, files: Files, side: Side) {
  proved require files.abandoned_sides().has(side)
  claim never uses files except [Bank.perform]
  claim before Bank.perform(_, performed_on, step) { performed_on == name and step == :clear(side) }

  @perform(name, :clear(side))
}

// Each of these calls syncs what it has changed before it returns.
fn Bank.perform(self, name: Name, step: Step) {
  match step {
    :set_aside => @set_companion_aside(name)
    :clear(side) => @remove_pending(name, side)
    :stage(side, companion) =>
      @folder.stage(companion_file(name), companion.encode(), at: pending_file(name, side))
    :commit(record) => @write_record(name, record)
    :publish(side) => @folder.rename(pending_file(name, side), companion_file(name))
    :remove_companion => @folder.remove(companion_file(name))
    :remove_record => @folder.remove(rich_file(name))
  }
}

fn Bank.write_record(self, name: Name, record: Record) {
  file = record.encode()
  if file.size > recovery.max_file_size { fail @folder.error(rich_file(name), :too_large) }
  @folder.save(rich_file(name), file)
}

fn Bank.remove_pending(self, name: Name, side: Side) {
  pending = pending_file(name, side)
  if @folder.exists(pending) { @folder.remove(pending) }
}

// Removes the hidden files that a crash during a `commit` leaves. No save is using one, since the
// bank is locked.
pub fn Bank.remove_temporary_files(self) {
  for file in @folder.list_names() {
    if file_trees.is_unfinished(file) and @folder.stat(file)?.kind == :file { @folder.remove(file) }
  }
}

fn Bank.set_companion_aside(self, name: Name) {
  var number = 1
  while @folder.exists(damaged_file(name, number)) { number += 1 }
  kept = damaged_file(name, number)
  @folder.rename_new(companion_file(name), kept)
  Log.line("presets: a damaged companion was kept as {kept}")
}
