// What the tests of more than one subject do.
import file_details
import io
import server/scenarios {
  CommandResult, read_file, read_file_bytes, remove_file, run_command, set_disk_fault, write_file,
}
import ../main { with_no_bank }
import ../recovery
import ../routes { Ambiguity }
import ./samples { lead, no_preset, pad, rewired_listing, rewired_pad }

// Running commands

// Runs a command on the folder called bank.
pub fn presets(arguments: Str, input: Str = "") -> CommandResult {
  run_command("bank {arguments}", input: input)
}

pub fn without_zeros(text: Str) -> Text {
  text.lines().filter(line => not line.ends_with(" 0")).join("\n")
}

// Runs a command that has to succeed, and returns its output without the controls that are at 0.
pub fn output(arguments: Str, input: Str = "") -> Text {
  ended = presets(arguments, input)
  expect (ended.exit_code, ended.stderr) == (0, "")
  without_zeros(ended.stdout)
}

// Makes the old firmware do each of these in turn.
pub fn under_old_firmware(commands: [Text]) {
  for command in commands { expect presets("old {command}") == CommandResult {} }
}

pub type Syncs = Int where 0 <= it <= 9  // how many succeed before the disk fails

// Runs a command on a disk that fails after that many syncs. With no number, it has to succeed.
pub fn stopping_after(syncs: Syncs?, arguments: Str, input: Str = "") -> CommandResult {
  if syncs is some(count) { set_disk_fault(:error_after(count), optional: true) }
  ended = presets(arguments, input)
  set_disk_fault(:ok)
  if syncs is none { expect ended.exit_code == 0 }
  ended
}

// Runs a test's commands on a machine whose bank has one preset.
pub fn with_pad(scene: fn()) {
  with_no_bank(() => {
    expect output("save pad", pad) == ""
    scene()
  })
}

// Looking at a bank

// Returns a file that has to be in the bank.
pub fn bytes_of(file: Str) -> List<u8> {
  read_file_bytes("bank/{file}") else panic("{file} is missing")
}

pub fn files_of(name: Str) -> List<List<u8>?> {
  ["preset", "pat", "pending-a", "pending-b"].map(kind => read_file_bytes("bank/{name}.{kind}"))
}

pub fn has_no_files(name: Str) -> Bool { files_of(name).all(file => file is none) }

// Returns the contents of the damaged companions that have been set aside, in order.
pub fn kept_companions() -> List<Text> {
  [1, 2, 3].filter_map(number => read_file("bank/pad.damaged-{number}"))
}

pub type Contents = List<(Text, List<u8>)>

pub fn contents_of(folder: Str) -> Contents {
  io.list_names("./{folder}").map(name => (copy name, io.read("./{folder}/{name}")))
}

// Returns the lines about ambiguous routes that `load` prints.
pub fn listing(name: Str) -> List<Text> {
  output("load {name}").lines().filter(line => line.starts_with("#")).map(line => copy line)
}

// What `load` prints, in parts.
pub data Shown { noise: Text, untouched: List<Text>, routes: List<Text>, listed: List<Text> }

pub fn shown_in(text: Str) -> Shown {
  var shown = Shown { noise: "", untouched: [], routes: [], listed: [] }
  for line in text.lines() {
    match line.words().list() {
      ["#", ..] => shown.listed.push(line)
      ["noise", ..] => shown.noise = line
      ["route", "1" | "2" | "3", ..] => shown.routes.push(line)
      else => shown.untouched.push(line)
    }
  }

  shown
}

// Returns all that `earlier` prints for a preset, newest first.
pub fn earlier_sounds(name: Str) -> List<Text> {
  var sounds = List<Text>()
  for age in 1..=8 {
    ended = presets("earlier {name} {age}")
    if ended.exit_code != 0 {
      expect ended.stderr.starts_with("presets: {name} has {sounds.size} earlier sound")
      break
    }

    sounds.push(without_zeros(ended.stdout))
  }

  sounds
}

// Returns all that `load` and `earlier` print for a name, or none if it doesn't load.
pub fn holdings(name: Str) -> List<Text>? {
  loaded = presets("load {name}")
  if loaded.exit_code != 0 {
    expect loaded == no_preset(name)
    expect presets("earlier {name}") == loaded
    return none
  }

  [without_zeros(loaded.stdout)] + earlier_sounds(name)
}

pub fn expect_gone(name: Str) {
  for verb in ["load", "earlier", "old load"] { expect presets("{verb} {name}") == no_preset(name) }
  expect has_no_files(name)
}

// Setting up a bank

pub fn fill_folder(folder: Str, contents: Contents) {
  io.remove_tree("./{folder}")
  for (name, file) in contents { write_file("{folder}/{name}", file) }
}

pub fn link(file: Str, target: Str) {
  file_details.make_symlink_below(io.Folder.open_to_edit("."), "bank/{file}", target)
}

// Leaves the files as if a save over `pad` had stopped just before its last rename.
pub fn interrupt_save_leaving_stale_companion(newer: Str) {
  stale = bytes_of("pad.pat")
  expect output("save pad", newer) == ""
  write_file("bank/pad.pending-b", bytes_of("pad.pat"))
  write_file("bank/pad.pat", stale)
}

// Gives `pad` an ambiguous route and an earlier sound.
pub fn rewire_pad() {
  under_old_firmware(["change pad 'route 1 lfo shape 2'"])
  _ = output("startup")
}

// Lists as many routes for `pad` as its rich file has room for.
pub fn fill_rich_file() {
  file = bytes_of("pad.preset")
  var record = recovery.decode(file) else panic("it's whole")
  route = record.preset.sound.routes[0]
  listed = Ambiguity { slot: 0, reason: :rewired, rich: route, edited: route }
  record.preset.ambiguities = List.filled(1000, listed)
  size = record.encode().size
  record.preset.ambiguities.push(listed)
  size_of_one = record.encode().size - size
  record.preset.ambiguities = List.filled(999 + (16 * 1024 * 1024 - size) / size_of_one, listed)
  write_file("bank/pad.preset", record.encode())
}

// The states that `pad` may be in when a command meets it.
pub type Condition =
  | in_step
  | edited
  | stale
  | stale_and_edited
  | abandoned
  | lost
  | torn
  | just_made

// Unless it's just made, `pad` also gets an ambiguous route and an earlier sound.
pub fn put_pad_in(condition: Condition) {
  rewire_pad()
  expect output("change pad 'drive 5'") == ""  // This makes the next save's pending file side b.
  if condition is :stale | :stale_and_edited { interrupt_save_leaving_stale_companion(lead) }
  match condition {
    :in_step | :stale => {}
    :edited | :stale_and_edited =>
      under_old_firmware(["change pad 'noise 10' 'route 2 pedal volume 5'"])
    :abandoned => write_file("bank/pad.pending-b", "PA")
    :lost => remove_file("bank/pad.pat")
    :torn => write_file("bank/pad.pat", "torn")
    :just_made => remove_file("bank/pad.preset")
  }
}

// Leaves a rename and a copy of `pad`, and a copy of `lead` from before an edit that's waiting.
pub fn leave_new_names() {
  rewire_pad()
  expect output("save lead", lead) == ""
  under_old_firmware(["rename pad warm", "copy warm warm-2", "copy lead solo"])
  under_old_firmware(["change lead 'noise 10'"])
}

// Expects what `leave_new_names` left to load as it should, whether or not it has been taken in.
pub fn expect_new_names() {
  expect holdings("pad") is none
  expect holdings("warm") == ["{rewired_pad}\n{rewired_listing("# ")}", pad]
  expect holdings("warm-2") == [rewired_pad]
  expect holdings("solo") == [lead]
}
