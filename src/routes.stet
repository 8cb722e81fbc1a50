// Works out what the old firmware's edits did to the routes. Its routes have no identity but their
// two ends, and they can change slots, so some edits can be read in more than one way.
import ./patch { Slot, slot_count }
import ./sound { Route, coarse_route, fine_route }

pub table Reason | explanation: Str {
  conflict       | "it was edited in a companion that lacked the routes of a newer save"
  twins          | "several routes had the same source and target, and it could be any of them"
  rewired        | "one route is gone and another is new, so it may be the same one rewired"
  doubled        | "it has the source and target of a route that the old firmware couldn't see"
  displaced      | "a newer save may have moved it here from a slot that was then edited"
}

// `rich` is what the slot held, and `edited` is our best reading of the edit.
pub data Ambiguity { slot: sound.Slot, reason: Reason, rich: Route?, edited: Route? }

pub fn Ambiguity.chosen(self) -> Route? {
  if @reason is :conflict | :displaced { @rich } else { @edited }
}

pub fn Ambiguity.set_aside(self) -> Route? {
  if @reason is :conflict | :displaced { @edited } else { @rich }
}

pub data Merge {
  rich: [Route?; sound.slot_count],
  base: [patch.Route?; slot_count],   // what the old firmware was given
  found: [patch.Route?; slot_count],  // what it left
}

// Returns what the slot holds once the edits are folded in.
pub fn Merge.route(self, slot: Slot) -> Route? {
  claim if @found[slot] == @base[slot] { result == @rich[slot] }
  claim if coarse_route(@rich[slot]) != @base[slot] { result == @rich[slot] }
  claim if coarse_route(@rich[slot]) == @found[slot] { result == @rich[slot] }

  if @has_edit(slot) and not @is_conflict(slot) { @edited(slot) } else { @rich[slot] }
}

pub fn Merge.ambiguity(self, slot: Slot) -> Ambiguity? {
  claim if @found[slot] == @base[slot] { result is none }
  claim if result is some(listed) {
    listed.slot == slot
      and listed.rich == @rich[slot]
      and coarse_route(listed.edited) == @found[slot]
  }

  claim if result is some(listed) { listed.chosen() == @route(slot) }

  // An edit that isn't listed has been folded in.
  claim if result is none and @found[slot] != @base[slot] {
    coarse_route(@route(slot)) == @found[slot]
  }

  if not @has_edit(slot) { return none }
  Ambiguity { slot, reason: try @reason(slot), rich: @rich[slot], edited: @edited(slot) }
}

// An edit to a stale slot was meant for the route that the old firmware saw there. This lists a
// slot that an interrupted save may have moved that route to, where the edit would otherwise miss
// it.
pub fn Merge.displaced(self, slot: sound.Slot) -> Ambiguity? {
  if slot < slot_count and (@is_touched(slot) or not @is_stale(slot)) { return none }

  was_edited_elsewhere = any from in 0..slot_count {
    @is_clash(from) and same_ends(@base[from], coarse_route(@rich[slot]))
  }

  if not was_edited_elsewhere { return none }
  Ambiguity { slot, reason: :displaced, rich: @rich[slot], edited: none }
}

fn Merge.reason(self, slot: Slot) -> Reason? {
  if @is_conflict(slot) { return :conflict }
  if @has_twins(slot) { return :twins }
  if @is_rewired(slot) { return :rewired }
  if @is_doubled(slot) { return :doubled }
  none
}

// Returns the route that the old firmware left here, with what's hidden in the one it came from.
fn Merge.edited(self, slot: Slot) -> Route? {
  claim coarse_route(result) == @found[slot]

  plain = try fine_route(@found[slot])
  origin = @origin(slot) else return plain
  original = @rich[origin] else return plain
  if coarse_route(original) == @found[slot] { return original }
  if not same_ends(coarse_route(original), @found[slot]) { return plain }
  Route { ..original, depth: plain.depth }
}

// Returns the slot that this one's route most likely came from, or none if the route is new.
fn Merge.origin(self, slot: Slot) -> Slot? {
  for from in 0..slot_count {
    if @is_touched(from) and @base[from] == @found[slot] { return from }
  }

  if @may_have_moved(slot, slot) { return slot }
  for from in 0..slot_count {
    if @may_have_moved(from, slot) { return from }
  }

  none
}

// A clash also holds back every move, since half of a move would double a route or drop it.
fn Merge.is_conflict(self, slot: Slot) -> Bool {
  @is_clash(slot) or (@is_part_of_move(slot) and any other in 0..slot_count { @is_clash(other) })
}

fn Merge.has_twins(self, slot: Slot) -> Bool {
  was = @base[slot]
  has_lookalike = was is not none and @base.count(route => route == was) > 1
  (has_lookalike and @found.has(was)) or @pairings(was) > 1 or @pairings(@found[slot]) > 1
}

// Counts the ways to pair a route that left a slot with one that arrived, among those with its
// ends.
fn Merge.pairings(self, route: patch.Route?) -> Int {
  var left = 0, arrived = 0
  for slot in 0..slot_count {
    if @is_touched(slot) and same_ends(@base[slot], route) { left += 1 }
    if @is_touched(slot) and same_ends(@found[slot], route) { arrived += 1 }
  }

  left * arrived
}

fn Merge.is_rewired(self, slot: Slot) -> Bool {
  @may_have_new_end(slot)
    or any other in 0..slot_count { @may_be_rewired(slot, other) or @may_be_rewired(other, slot) }
}

// Whether the slot's route may have had one end changed. That can also be read as routes that moved
// and got new depths, so only a move with the same depth rules it out.
fn Merge.may_have_new_end(self, slot: Slot) -> Bool {
  was = @base[slot] else return false
  now = @found[slot] else return false
  is_explained = any other in 0..slot_count {
    @is_touched(other) and (@found[other] == was or @base[other] == now)
  }

  (was.source == now.source) != (was.target == now.target) and not is_explained
}

// Whether a route vanished from one slot, and the other has a new one that shares its slot or an
// end.
fn Merge.may_be_rewired(self, from: Slot, to: Slot) -> Bool {
  was = @base[from] else return false
  now = @found[to] else return false
  has_vanished = @is_touched(from)
    and not any other in 0..slot_count { @may_have_moved(from, other) }
  is_new = @is_touched(to) and @origin(to) is none
  has_vanished and is_new and (from == to or was.source == now.source or was.target == now.target)
}

fn Merge.is_doubled(self, slot: Slot) -> Bool {
  @origin(slot) is none and any other in 0..sound.slot_count {
    (other >= slot_count or @is_stale(other))
      and same_ends(coarse_route(@rich[other]), @found[slot])
  }
}

fn Merge.is_part_of_move(self, slot: Slot) -> Bool {
  any other in 0..slot_count {
    other != slot and (@may_have_moved(slot, other) or @may_have_moved(other, slot))
  }
}

fn Merge.may_have_moved(self, from: Slot, to: Slot) -> Bool {
  @is_touched(from) and @is_touched(to) and same_ends(@base[from], @found[to])
}

// Whether the old firmware changed the slot to something that the rich preset doesn't have already.
fn Merge.has_edit(self, slot: Slot) -> Bool {
  @is_touched(slot) and coarse_route(@rich[slot]) != @found[slot]
}

fn Merge.is_clash(self, slot: Slot) -> Bool { @is_touched(slot) and @is_stale(slot) }

fn Merge.is_touched(self, slot: Slot) -> Bool { @found[slot] != @base[slot] }

// Whether an interrupted save changed the slot without the old firmware seeing it.
fn Merge.is_stale(self, slot: Slot) -> Bool { coarse_route(@rich[slot]) != @base[slot] }

fn same_ends(first: patch.Route?, second: patch.Route?) -> Bool {
  first is some(a) and second is some(b) and a.source == b.source and a.target == b.target
}
