// A sound is a preset as the new firmware knows it. This module converts it to and from a patch.
import ./panel { Control, control_count }
import ./patch { Patch }

// The first `patch.slot_count` of these are the slots that the old firmware sees.
pub const slot_count = 16

pub const max_value = 16_383
pub const max_depth = 8191

pub type Slot = Int where 0 <= it < slot_count
pub type Value = Int where 0 <= it <= max_value
pub type Depth = Int where -max_depth <= it <= max_depth
pub type Curve = linear | exponential | logarithmic | stepped

// The curve and the slew are hidden from the old firmware.
pub data Knob { value: Value = 0, curve: Curve = :linear, slew_ms: u16 = 0 }

// The curve is hidden from the old firmware, and so is `via`, a control that scales the depth.
pub data Route {
  source: Control,
  target: Control,
  depth: Depth,
  curve: Curve = :linear,
  via: Control? = none,
}

pub data Sound {
  knobs: [Knob; control_count] = [Knob {}; control_count],
  routes: [Route?; slot_count] = [none; slot_count],
}

pub fn coarse_value(value: Value) -> patch.Value { value / 128 }

pub fn fine_value(value: patch.Value) -> Value {
  claim coarse_value(result) == value

  // A knob that's turned all the way is still at its end.
  claim if value == 0 { result == 0 }
  claim if value == 127 { result == 16_383 }

  value * 129
}

// This rounds toward zero, so that a route and its opposite reduce alike.
pub fn coarse_depth(depth: Depth) -> patch.Depth { depth / 128 }

pub fn fine_depth(depth: patch.Depth) -> Depth {
  claim coarse_depth(result) == depth
  claim result.sign() == depth.sign()

  depth * 130
}

pub fn coarse_route(slot: Route?) -> patch.Route? {
  route = try slot
  patch.Route { source: route.source, target: route.target, depth: coarse_depth(route.depth) }
}

pub fn fine_route(slot: patch.Route?) -> Route? {
  claim coarse_route(result) == slot

  route = try slot
  Route { source: route.source, target: route.target, depth: fine_depth(route.depth) }
}

// Returns what the old firmware gets to see of this sound.
pub fn Sound.reduced(self) -> Patch {
  claim every at in 0..control_count { 0 <= @knobs[at].value - result.values[at] * 128 < 128 }
  claim every slot in 0..patch.slot_count { result.routes[slot] == coarse_route(@routes[slot]) }

  var reduced = Patch {}
  for at in 0..control_count { reduced.values[at] = coarse_value(@knobs[at].value) }
  for slot in 0..patch.slot_count { reduced.routes[slot] = coarse_route(@routes[slot]) }
  reduced
}

// Returns the sound of a patch that was made under the old firmware.
pub fn Sound.from_patch(original: Patch) -> Sound {
  claim result.reduced() == original

  var widened = Sound {}
  for at in 0..control_count {
    widened.knobs[at] = Knob { value: fine_value(original.values[at]) }
  }

  for slot in 0..patch.slot_count { widened.routes[slot] = fine_route(original.routes[slot]) }
  widened
}
