// A patch is a preset as the old firmware knows it: 7-bit values, and four plain routes.
import ./panel { Control, control_count }

pub const slot_count = 4

pub type Slot = Int where 0 <= it < slot_count
pub type Value = Int where 0 <= it <= 127
pub type Depth = Int where -63 <= it <= 63

// The source moves the target, by as much as the depth says.
pub data Route { source: Control, target: Control, depth: Depth }

pub data Patch {
  values: [Value; control_count] = [0; control_count],
  routes: [Route?; slot_count] = [none; slot_count],
}
