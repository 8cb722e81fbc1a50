// Presets as text, with a line for each control and each route.
//
//     cutoff 9001 curve=exponential slew=40
//     route 1 lfo pitch 301 via=wheel
import ./panel { Control }
import ./patch { Patch }
import ./routes { Ambiguity }
import ./sound { Curve, Knob, Route, Sound }

pub data Mistake { message: Text }

fn mistake(expected: Str, found: Str) -> Mistake {
  Mistake { message: "expected {expected}, but found \"{found}\"" }
}

pub fn write_sound(rich: Sound) -> Text {
  var text = ""
  for control in Control.all { text.add("{knob_line(control, rich.knobs[Int(control)])}\n") }
  for slot, route in rich.routes {
    if route is not none { text.add("{route_line(slot, route)}\n") }
  }

  text
}

fn knob_line(control: Control, knob: Knob) -> Text {
  var line = "{control.name} {knob.value}"
  if knob.curve is not :linear { line.add(" curve={knob.curve.name}") }
  if knob.slew_ms != 0 { line.add(" slew={knob.slew_ms}") }
  line
}

fn route_line(slot: Size, held: Route?) -> Text {
  route = held else return "route {slot + 1} none"
  var line = "route {slot + 1} {route.source.name} {route.target.name} {route.depth}"
  if route.curve is not :linear { line.add(" curve={route.curve.name}") }
  if route.via is some(control) { line.add(" via={control.name}") }
  line
}

// Returns a line for each control and each route that has changed.
fn differences(before: Sound, after: Sound) -> List<Text> {
  var lines = List<Text>()
  for control in Control.all {
    (was, now) = (before.knobs[Int(control)], after.knobs[Int(control)])
    if was != now {
      lines.push("{knob_line(control, was)} -> {knob_line(control, now)}")
    }
  }

  for slot in 0..sound.slot_count {
    (was, now) = (before.routes[slot], after.routes[slot])
    if was != now {
      lines.push("{route_line(slot, was)} -> {route_line(slot, now)}")
    }
  }

  lines
}

// Writes those lines as a report has them.
pub fn write_changes(before: Sound, after: Sound) -> Text {
  differences(before, after).map(line => "  {line}\n").join("")
}

// Each version of a route is written as the line that would put it in its slot.
pub fn write_ambiguities(ambiguities: [Ambiguity], margin: Str) -> Text {
  var text = ""
  for listed in ambiguities {
    text.add("{margin}route {listed.slot + 1} is ambiguous: {listed.reason.explanation}\n")
    text.add("{margin}  chosen:    {route_line(listed.slot, listed.chosen())}\n")
    text.add("{margin}  set aside: {route_line(listed.slot, listed.set_aside())}\n")
  }

  text
}

pub fn write_patch(plain: Patch) -> Text {
  var text = ""
  for control in Control.all { text.add("{control.name} {plain.values[Int(control)]}\n") }
  for slot, held in plain.routes {
    route = held else continue
    text.add("route {slot + 1} {route.source.name} {route.target.name} {route.depth}\n")
  }

  text
}

pub fn read_sound(text: Str) -> Sound {
  var rich = Sound {}, is_empty = true
  for index, line in text.lines() {
    (setting, _) = line.cut('#')
    if setting.is_blank() { continue }
    is_empty = false
    edit_sound(edit rich, setting) catch e {
      fail Mistake { message: "line {index + 1}: {e.message}" }
    }
  }

  // This is what a failed command leaves in a pipe, and saving it would erase a sound.
  if is_empty { fail Mistake { message: "the sound has no settings" } }
  rich
}

// Applies one line. A control keeps the hidden settings that the line leaves out, whereas a route
// is replaced whole.
pub fn edit_sound(edit rich: Sound, line: Str) {
  words = line.words().list()
  match words {
    ["route", slot, "none"] => rich.routes[read_slot(slot, sound.slot_count)] = none
    ["route", slot, source, target, depth, ..] => {
      var route = Route {
        source: read_control(source),
        target: read_control(target),
        depth: read_number("a depth", depth, -sound.max_depth, sound.max_depth),
      }

      for option in words[5..] { set_route_option(edit route, option) }
      rich.routes[read_slot(slot, sound.slot_count)] = route
    }
    ["route", ..] => fail mistake(route_form, line)
    [control, value, ..] => {
      edit knob = rich.knobs[Int(read_control(control))]
      knob.value = read_number("a value", value, 0, sound.max_value)
      for option in words[2..] { set_knob_option(edit knob, option) }
    }
    else => fail mistake(knob_form, line)
  }
}

// Applies one line, which has the old firmware's ranges and no hidden settings.
pub fn edit_patch(edit plain: Patch, line: Str) {
  match line.words().list() {
    ["route", slot, "none"] => plain.routes[read_slot(slot, patch.slot_count)] = none
    ["route", slot, source, target, depth] => {
      plain.routes[read_slot(slot, patch.slot_count)] = patch.Route {
        source: read_control(source),
        target: read_control(target),
        depth: read_number("a depth", depth, -patch.max_depth, patch.max_depth),
      }
    }
    ["route", ..] => fail mistake(route_form, line)
    [control, value] =>
      plain.values[Int(read_control(control))] = read_number("a value", value, 0, patch.max_value)
    else => fail mistake(knob_form, line)
  }
}

const knob_form = "CONTROL VALUE"
const route_form = "route SLOT SOURCE TARGET DEPTH, or route SLOT none"

fn set_knob_option(edit knob: Knob, option: Str) {
  match option.cut('=') {
    ("curve", some(name)) => knob.curve = read_curve(name)
    ("slew", some(ms)) => knob.slew_ms = u16(read_number("a slew", ms, 0, u16.max_value()))
    else => fail mistake("curve=CURVE or slew=MILLISECONDS", option)
  }
}

fn set_route_option(edit route: Route, option: Str) {
  match option.cut('=') {
    ("curve", some(name)) => route.curve = read_curve(name)
    ("via", some(name)) => route.via = read_control(name)
    else => fail mistake("curve=CURVE or via=CONTROL", option)
  }
}

fn read_control(name: Str) -> Control {
  Control.from_name(name)
    else fail mistake("a control ({Control.all.map(control => control.name).join(", ")})", name)
}

fn read_curve(name: Str) -> Curve {
  Curve.from_name(name)
    else fail mistake("a curve ({Curve.all.map(curve => curve.name).join(", ")})", name)
}

// Musicians count slots from 1.
fn read_slot(word: Str, count: Int) -> Int { read_number("a slot", word, 1, count) - 1 }

fn read_number(what: Str, word: Str, low: Int, high: Int) -> Int {
  claim if succeeds { low <= result <= high }

  if word.to_int() is some(number) and low <= number <= high { return number }
  fail mistake("{what} from {low} to {high}", word)
}
