// presets BANK COMMAND
//
// The claims about every command are at the end of this file, apart from those in `run`, which
// depend on the command. crash_proofs.stet is about a command that stops, and route_proofs.stet is
// about what a fold does to routes. Any other claim is at the top of the function that it's about.
import cli
import io
import system
import ./bank { Name }
import ./commands { Age }
import ./notation
import ./old_firmware
import ./preset { Preset }
import ./recovery
import ./sound { Sound }
import ./startup

// Keeps a synthesizer's presets in both its old and its new firmware's format.
data Options {
  bank: cli.File,  // the folder of presets
  command: Command,
}

type Command =
  | startup                            // finish interrupted saves, and fold in old edits
  | save(name: Name)                   // save the sound on standard input
  | load(name: Name)                   // print a sound
  | earlier(name: Name, n: Age?)       // print a sound that old edits replaced; 1 is the newest
  | change(name: Name, lines: Lines)   // change controls or routes, as in "cutoff 9001"
  | dismiss(name: Name)                // stop listing a preset's ambiguous routes
  | inherit(name: Name, source: Name)  // give an edited copy the precision of its source
  | delete(name: Name)                 // delete a preset for both firmwares
  | old(OldCommand)                    // act as the old firmware would

type OldCommand =
  | load(name: Name)                  // print a companion
  | change(name: Name, lines: Lines)  // change or create a companion, as in "cutoff 70"
  | copy(from: Name, to: Name)        // copy a companion
  | rename(from: Name, to: Name)      // rename a companion

type Lines = List<Text> where it.size > 0

Options is cli.Cli { bank as "BANK", command as "COMMAND" }

fn run(folder: Path, command: Command) -> u8 {
  // Whichever command meets an edit, it saves the earlier sounds just as the fold left them. Only
  // `inherit`'s own save adds a fold of its own.
  claim before bank.Bank.save(_, name, files, saved) {
    saved.earlier == (files.recover()?.preset.earlier else [])
      or (command is :inherit(heir, _) and heir == name and is_inherited(files, saved))
  }

  // Every other command keeps the ambiguous routes, including those that it has just found.
  claim before bank.Bank.save(_, name, files, saved) {
    command == :dismiss(name)
      or saved.ambiguities == (files.recover()?.preset.ambiguities else [])
      or (command is :inherit(heir, _) and heir == name and is_inherited(files, saved))
  }

  // Only `delete` deletes a preset, and only the one that it names. It succeeds only once it has.
  claim before bank.Bank.delete(_, name, _) { command == :delete(name) }
  claim if succeeds and command is :delete(name) { bank.Bank.delete(_, name, _) returned _ }

  // That preset didn't have another name when the command began.
  claim before bank.Bank.delete(_, name, _) { bank.Bank.move(name: name) never called }

  if repeats_a_name(command) { return complain(2, "the two names are the same") }

  match command {
    :startup => return print_report(startup.run(folder))
    :save(name) => commands.save(folder, name)
    :load(name) => io.write_stdout(commands.load(folder, name))
    :earlier(name, age) => io.write_stdout(commands.earlier(folder, name, age else 1))
    :change(name, lines) => commands.change(folder, name, lines)
    :dismiss(name) => commands.dismiss(folder, name)
    :inherit(name, source) => io.write_stdout(commands.inherit(folder, name, source))
    :delete(name) => io.write_stdout(commands.delete(folder, name))
    :old(:load(name)) => io.write_stdout(old_firmware.load(folder, name))
    :old(:change(name, lines)) => old_firmware.change(folder, name, lines)
    :old(:copy(from, to)) => old_firmware.duplicate(folder, from, to)
    :old(:rename(from, to)) => old_firmware.rename(folder, from, to)
  }

  0
}

spec fn is_inherited(files: recovery.Files, saved: Preset) -> Bool {
  files.recover() is some(had) and any source: Sound { saved == had.preset.inherited(source) }
}

fn repeats_a_name(command: Command) -> Bool {
  match command {
    :inherit(first, second) | :old(:copy(first, second) | :rename(first, second)) => first == second
    else => false
  }
}

fn print_report(report: startup.Report) -> u8 {
  io.write_stdout(report.text)
  var exit_code: u8 = 0
  for message in report.failures { exit_code = complain(1, message) }
  exit_code
}

fn complain(exit_code: u8, message: Str) -> u8 {
  io.report(exit_code, "presets: {system.unquoted_line(message)}")
}

fn main() -> u8 {
  options = cli.read<Options>("presets") catch e { return cli.report(e) }
  run(options.bank.path(), options.command) catch e {
    match e {
      notation.Mistake(mistake) => complain(2, mistake.message)
      commands.NoPreset(missing) => complain(1, "there's no whole preset named {missing.name}")
      commands.TooFewEarlier(kept) =>
        complain(1, "{kept.name} has {kept.count.with_noun("earlier sound", "earlier sounds")}")
      bank.Trouble(_) | io.Error(_) => complain(1, bank.explain(() => fail e))
    }
  }
}

// Claims about the whole program have to be in this file. These are on four subjects.

// 1. A command stays in one bank.
//
// BANK may come to name another folder at any time. So the new firmware opens it just once, and
// reaches every file through that handle, never by a path. This list is of the ways to reach a
// file at all, even to read it.
claim never uses files except [
  io.Folder.open_to_read,
  io.Folder.open_to_edit,
  io.Folder.open_or_create,
  io.Folder.lock,
  io.Folder.sync,
  io.Folder.list_names,
  io.Folder.exists,
  io.Folder.stat,
  io.Folder.read,
  io.Folder.stage,
  io.Folder.save,
  io.Folder.rename,
  io.Folder.rename_new,
  io.Folder.remove,
  old_firmware.load,
  old_firmware.change,
  old_firmware.duplicate,
  old_firmware.rename,
]

claim before io.Folder.open_to_read(_) { not has_opened_bank() }
claim before io.Folder.open_to_edit(_) { not has_opened_bank() }
claim before io.Folder.open_or_create(_) { not has_opened_bank() }

spec fn has_opened_bank() -> Bool {
  io.Folder.open_to_read returned _
    or io.Folder.open_to_edit returned _
    or io.Folder.open_or_create returned _
}

// 2. Files change only by the steps that crash_proofs.stet is about.
//
// This list lets any file be read, and is of the ways to change one: a save, a move, a discard or a
// delete, the removal of temporary files, and the stand-in's edits. The rest of it only opens,
// locks or syncs the folder.
claim never uses files except [
  files.read,
  io.Folder.open_to_edit,
  io.Folder.open_or_create,
  io.Folder.lock,
  io.Folder.sync,
  io.sync,
  bank.Bank.save,
  bank.Bank.move,
  bank.Bank.discard,
  bank.Bank.delete,
  bank.Bank.remove_temporary_files,
  old_firmware.change,
  old_firmware.duplicate,
  old_firmware.rename,
]

// The steps are planned from what was just read, so a rich file that can't be read stops them all.
claim before bank.Bank.save(_, name, files, _) { last bank.Bank.read(_, name) returned files }

claim before bank.Bank.move(_, former, moved, name, files) {
  last bank.Bank.read(_, former) returned moved and bank.Bank.read(_, name) returned files
}

claim before bank.Bank.discard(_, name, files, _) { last bank.Bank.read(_, name) returned files }

claim before bank.Bank.delete(_, name, files) { last bank.Bank.read(_, name) returned files }

// 3. A copy that's waiting keeps its source.
//
// A preset is changed or deleted only once it's known that no waiting copy needs it. Any other save
// is of a name with no rich file, or stores just what already loads.
claim before bank.Bank.save(_, name, files, saved) {
  files.record is none
    or saved == files.recover()?.preset
    or commands.open_to_change(_, name) returned _
}

claim before bank.Bank.delete(_, name, _) { commands.open_to_delete(_, name) returned _ }

// 4. No file is too large.
//
// No file in a bank can use up the memory, and so keep startup from the other presets.
claim before io.Folder.read(_, _, max_bytes) { max_bytes <= 16 * 1024 * 1024 }
claim before io.read(_, max_bytes) { max_bytes <= 16 * 1024 * 1024 }

// Nothing is saved that's too large to be read again.
claim before io.Folder.save(_, _, file) { file.size <= recovery.max_file_size }
