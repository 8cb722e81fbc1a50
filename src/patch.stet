// A patch is a preset as the old firmware knows it: 7-bit values, and four plain routes.
import ./panel { Control, control_count }
import ./seal

pub const slot_count = 4
pub const max_value = 127
pub const max_depth = 63

pub type Slot = Int where 0 <= it < slot_count
pub type Value = Int where 0 <= it <= max_value
pub type Depth = Int where -max_depth <= it <= max_depth

// The source moves the target, by as much as the depth says.
pub data Route { source: Control, target: Control, depth: Depth }

pub data Patch {
  values: [Value; control_count] = [0; control_count],
  routes: [Route?; slot_count] = [none; slot_count],
}

// The body of a file has a byte for each value, and then each slot's source, target and depth.
const body_size = control_count + 3 * slot_count
const zero_depth = 64
const empty_slot: [u8; 3] = [0xff, 0xff, 0]

pub const file_size = body_size + 8

pub fn Patch.encode(self) -> List<u8> {
  claim decode(result) == self

  seal.wrap(:patch, encode_body(self))
}

// Returns none unless the file is a whole patch.
pub fn decode(file: [u8]) -> Patch? { decode_body(try seal.unwrap(:patch, file)) }

spec fn spells(body: [u8], patch: Patch) -> Bool {
  body.size == body_size
    and every at in 0..control_count { body[at] == patch.values[at] }
    and every slot in 0..slot_count { slot_fields(body, slot) == encode_slot(patch.routes[slot]) }
}

fn encode_body(patch: Patch) -> [u8; body_size] {
  claim decode_body(result) == patch

  var body = [u8(0); body_size]
  for at in 0..control_count { body[at] = u8(patch.values[at]) }
  for slot in 0..slot_count {
    at = control_count + 3 * slot
    [source, target, depth] = encode_slot(patch.routes[slot])
    body[at] = source
    body[at + 1] = target
    body[at + 2] = depth
  }

  prove spells(body, patch)
  body
}

fn decode_body(body: [u8]) -> Patch? {
  claim every saved: Patch {
    if spells(body, saved) { result == saved }
  }

  if body.size != body_size { return none }

  var patch = Patch {}
  for at in 0..control_count { patch.values[at] = try Value.of(body[at]) }
  for slot in 0..slot_count {
    fields = slot_fields(body, slot)
    if fields != empty_slot { patch.routes[slot] = try decode_route(fields) }
  }

  patch
}

fn slot_fields(body: [u8], slot: Slot) -> [u8; 3] {
  require body.size == body_size

  at = control_count + 3 * slot
  [body[at], body[at + 1], body[at + 2]]
}

fn encode_slot(slot: Route?) -> [u8; 3] {
  claim (result == empty_slot) == (slot is none) and decode_route(result) == slot

  route = slot else return empty_slot
  [u8(Int(route.source)), u8(Int(route.target)), u8(route.depth + zero_depth)]
}

fn decode_route(fields: [u8; 3]) -> Route? {
  [source, target, depth] = fields
  Route {
    source: try Control.all.get(source),
    target: try Control.all.get(target),
    depth: try Depth.of(Int(depth) - zero_depth),
  }
}
