// The sounds that the tests use, and what the program says.
import server/scenarios { CommandResult }

// Sounds

pub const pad = """
  cutoff 9001 curve=exponential slew=40
  resonance 3003 slew=5
  route 1 lfo pitch 301 via=wheel
  route 5 pedal volume 7001
  """

pub const reduced_pad = "cutoff 70\nresonance 23\nroute 1 lfo pitch 2"
pub const coarse_pad = "cutoff 9030\nresonance 2967\nroute 1 lfo pitch 260"
pub const twin_pad = pad.replace("9001", "9002")  // another sound that reduces as `pad` does
pub const rewired_pad = pad.replace("lfo pitch 301 via=wheel", "lfo shape 260")

// Returns `pad` as the old firmware's turning its noise leaves it.
pub fn noisy_pad(value: Int) -> Text { "noise {value * 129}\n{pad}" }

pub const rich_pad = """
  cutoff 9001 slew=40
  resonance 3003
  route 1 lfo pitch 301 via=wheel
  route 9 pedal drive -77 curve=stepped
  """

pub const lead = "cutoff 2001 slew=9\nroute 1 wheel drive 4001 curve=stepped"
pub const reduced_lead = "cutoff 15\nroute 1 wheel drive 31"

// Reports

pub const restored = "the companion was missing or damaged, and the rich preset stands"
pub const finished = "a save was interrupted, and the newer sound stands"

pub fn rewired_listing(margin: Str) -> Text {
  """
    {margin}route 1 is ambiguous: one route is gone and another is new, so it may be the same one rewired
    {margin}  chosen:    route 1 lfo shape 260
    {margin}  set aside: route 1 lfo pitch 301 via=wheel
    """
}

pub fn deleted(name: Str) -> CommandResult { CommandResult { stdout: "{name}: deleted\n" } }

// Returns what's logged as a damaged companion of `pad` is set aside.
pub fn kept_as(number: Int) -> Text {
  "presets: a damaged companion was kept as pad.damaged-{number}\n"
}

// Failures

pub fn failure(exit_code: Int, message: Str) -> CommandResult {
  CommandResult { exit_code, stderr: "presets: {message}\n" }
}

pub fn no_preset(name: Str) -> CommandResult { failure(1, "there's no whole preset named {name}") }
pub fn same_names() -> CommandResult { failure(2, "the two names are the same") }

pub fn unreadable_rich(name: Str) -> CommandResult {
  failure(1, "{name}.preset is damaged or from a later firmware. Move it away to use the companion")
}

pub fn taken_for_rename(name: Str, former: Str) -> CommandResult {
  failure(
    1,
    "nothing was deleted, since {name} is taken for {former}, renamed under the old firmware. "
      + "Delete it again if you mean that preset",
  )
}

pub fn held_up(name: Str, failed: Str, reason: Str) -> CommandResult {
  failure(1, "{name} is left as it is, since {failed} couldn't be taken in: {reason}")
}

// Returns what a startup logs if it meets each of these in turn.
pub fn stderr_of(failures: [CommandResult]) -> Text {
  failures.map(failed => failed.stderr).join("")
}
