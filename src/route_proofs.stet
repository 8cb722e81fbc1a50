// What can become of a route's hidden settings, and which edits are listed. These use none of
// routes.stet's helpers, so that a slip in one can't change the claims too.
import ./patch { Patch, Slot, slot_count }
import ./preset { Preset }
import ./routes { Merge }
import ./sound { Route, coarse_route, fine_depth }

spec fn have_both_ends(first: patch.Route?, second: patch.Route?) -> Bool {
  first is some(a) and second is some(b) and (a.source, a.target) == (b.source, b.target)
}

spec fn have_an_end(first: patch.Route?, second: patch.Route?) -> Bool {
  first is some(a) and second is some(b) and (a.source == b.source or a.target == b.target)
}

spec fn differ_only_in_depth(first: Route?, second: Route?) -> Bool {
  first is some(a) and second is some(b) and a == Route { ..b, depth: a.depth }
}

// What the old firmware took out of a slot, and what it put in.
spec fn taken(merge: Merge, slot: Slot) -> patch.Route? {
  if merge.found[slot] == merge.base[slot] { none } else { merge.base[slot] }
}

spec fn put(merge: Merge, slot: Slot) -> patch.Route? {
  if merge.found[slot] == merge.base[slot] { none } else { merge.found[slot] }
}

// Whether the old firmware was given the route that the rich preset has in this slot.
spec fn was_seen(merge: Merge, slot: Slot) -> Bool {
  merge.base[slot] == coarse_route(merge.rich[slot])
}

spec fn has_unseen_edit(merge: Merge) -> Bool {
  any slot in 0..slot_count {
    merge.found[slot] != merge.base[slot] and not was_seen(merge, slot)
  }
}

// Whether one slot gave up a route, one got a route with its ends, and no other slot did either.
spec fn is_only_match(merge: Merge, from: Slot, to: Slot) -> Bool {
  have_both_ends(taken(merge, from), put(merge, to)) and every other in 0..slot_count {
    (other == from or not have_both_ends(taken(merge, other), put(merge, to)))
      and (other == to or not have_both_ends(put(merge, other), put(merge, to)))
  }
}

// Whether the route in `to` is accounted for, and so isn't what became of the one in `from`.
spec fn is_another_route(merge: Merge, from: Slot, to: Slot) -> Bool {
  (was, now) = (taken(merge, from), put(merge, to))
  if now is none or (to != from and not have_an_end(was, now)) { return true }
  if have_both_ends(was, now) { return false }

  // In its own slot and with one of its ends, only an exact copy of another route will do.
  if to == from and have_an_end(was, now) {
    return any other in 0..slot_count { taken(merge, other) == now }
  }

  any other in 0..slot_count { have_both_ends(taken(merge, other), now) }
}

// A route that the old firmware left as it was, in whatever slot, is kept whole or listed whole.
pub proof fn unchanged_route_survives_fold(
  saved: Preset,
  base: Patch,
  found: Patch,
  from: Slot,
  to: Slot,
) {
  require base.routes[from] is not none and found.routes[to] == base.routes[from]

  spec route = saved.sound.routes[from]
  spec after = saved.folded(base, found)
  claim after.sound.routes[from] == route
    or after.sound.routes[to] == route
    or any listed in after.ambiguities { listed.rich == route }

  merge = Merge { rich: saved.sound.routes, base: base.routes, found: found.routes }
  unchanged_route_survives_merge(merge, from, to)
}

// This is a step in the proof above, and says the same of the Merge that gives a fold its routes.
pub proof fn unchanged_route_survives_merge(merge: Merge, from: Slot, to: Slot) {
  require merge.base[from] is not none and merge.found[to] == merge.base[from]

  claim merge.route(from) == merge.rich[from]
    or merge.route(to) == merge.rich[from]
    or merge.ambiguity(from) is not none
}

// A route that got a new depth, in its own slot or another, changes in nothing else.
pub proof fn new_depth_keeps_hidden_settings(merge: Merge, from: Slot, to: Slot) {
  require is_only_match(merge, from, to)
  require if from == to { was_seen(merge, from) } else { not has_unseen_edit(merge) }

  claim differ_only_in_depth(merge.route(to), merge.rich[from])
  claim if merge.found[to] is some(now) and now != merge.base[from] {
    merge.route(to)?.depth == fine_depth(now.depth)
  }
}

// Unless it's listed, a route loses its hidden settings only if it was plainly removed.
pub proof fn only_a_removed_route_is_lost(merge: Merge, from: Slot) {
  require merge.rich[from] is not none and merge.ambiguity(from) is none

  claim merge.route(from) == merge.rich[from]
    or any to in 0..slot_count {
      is_only_match(merge, from, to) and differ_only_in_depth(merge.route(to), merge.rich[from])
    }
    or (was_seen(merge, from)
      and taken(merge, from) is not none
      and every to in 0..slot_count { is_another_route(merge, from, to) })

  if merge.route(from) != merge.rich[from] {
    prove every to in 0..slot_count {
      if have_both_ends(taken(merge, from), put(merge, to)) {
        is_only_match(merge, from, to) and differ_only_in_depth(merge.route(to), merge.rich[from])
      }
    } by {
      unlisted_route_is_followed(merge, from, to)
    }
  }
}

proof fn unlisted_route_is_followed(merge: Merge, from: Slot, to: Slot) {
  require merge.ambiguity(from) is none and merge.route(from) != merge.rich[from]

  claim if have_both_ends(taken(merge, from), put(merge, to)) { is_only_match(merge, from, to) }
  claim if have_both_ends(taken(merge, from), put(merge, to)) {
    differ_only_in_depth(merge.route(to), merge.rich[from])
  }
}

// Hidden settings reach a slot only from a route with the same ends. Unless the slot is listed,
// just one route fits, and it isn't left behind as well.
pub proof fn hidden_settings_stay_with_their_route(merge: Merge, to: Slot) {
  spec now = merge.route(to)

  require now != merge.rich[to]
    and now is some(route)
    and (route.curve is not :linear or route.via is not none)

  claim any from in 0..slot_count {
    differ_only_in_depth(now, merge.rich[from])
      and was_seen(merge, from)
      and have_both_ends(taken(merge, from), put(merge, to))
      and if merge.ambiguity(to) is none {
        is_only_match(merge, from, to)
          and (from == to or not differ_only_in_depth(merge.route(from), now))
      }
  }
}

// A route that the old firmware changed or removed never plays on unlisted, whichever slot a newer
// save has put it in. If it's the only one with its ends, that slot is listed or is as it was left.
pub proof fn edit_reaches_its_route(
  saved: Preset,
  base: Patch,
  found: Patch,
  from: Slot,
  at: sound.Slot,
) {
  require found.routes[from] != base.routes[from]
  require every slot in 0..sound.slot_count {
    have_both_ends(base.routes[from], coarse_route(saved.sound.routes[slot])) == (slot == at)
  }

  spec after = saved.folded(base, found)
  claim (at < slot_count and coarse_route(after.sound.routes[at]) == found.routes[at])
    or any listed in after.ambiguities {
      listed.slot == at and listed.rich == saved.sound.routes[at]
    }
}

// The edit was made to a route that a newer save had changed, or is part of a move beside one that
// was.
spec fn is_conflict(merge: Merge, slot: Slot) -> Bool {
  not was_seen(merge, slot)
    or (has_unseen_edit(merge) and any other in 0..slot_count {
      other != slot
        and (have_both_ends(taken(merge, slot), put(merge, other))
          or have_both_ends(taken(merge, other), put(merge, slot)))
    })
}

// Whether a route with these ends both left a slot and arrived in one, in more than one way.
spec fn has_several_matches(merge: Merge, route: patch.Route?) -> Bool {
  any from in 0..slot_count {
    any to in 0..slot_count {
      have_both_ends(taken(merge, from), route)
        and have_both_ends(put(merge, to), route)
        and not is_only_match(merge, from, to)
    }
  }
}

spec fn has_twins(merge: Merge, slot: Slot) -> Bool {
  was = merge.base[slot]
  is_one_of_lookalikes = was is not none
    and any other in 0..slot_count { other != slot and merge.base[other] == was }
    and any other in 0..slot_count { merge.found[other] == was }
  is_one_of_lookalikes
    or has_several_matches(merge, was)
    or has_several_matches(merge, merge.found[slot])
}

spec fn is_gone(merge: Merge, slot: Slot) -> Bool {
  taken(merge, slot) is not none
    and every other in 0..slot_count { not have_both_ends(taken(merge, slot), put(merge, other)) }
}

spec fn is_new(merge: Merge, slot: Slot) -> Bool {
  put(merge, slot) is not none
    and every other in 0..slot_count { not have_both_ends(taken(merge, other), put(merge, slot)) }
}

spec fn may_be_rewired(merge: Merge, from: Slot, to: Slot) -> Bool {
  (was, now) = (taken(merge, from), put(merge, to))
  has_one_new_end = from == to
    and have_an_end(was, now)
    and not have_both_ends(was, now)
    and every other in 0..slot_count { put(merge, other) != was and taken(merge, other) != now }
  has_one_new_end
    or (is_gone(merge, from) and is_new(merge, to) and (from == to or have_an_end(was, now)))
}

spec fn is_rewired(merge: Merge, slot: Slot) -> Bool {
  any other in 0..slot_count {
    may_be_rewired(merge, slot, other) or may_be_rewired(merge, other, slot)
  }
}

spec fn doubles_unseen_route(merge: Merge, slot: Slot) -> Bool {
  is_new(merge, slot) and any other in 0..sound.slot_count {
    have_both_ends(coarse_route(merge.rich[other]), put(merge, slot))
      and (other >= slot_count or not was_seen(merge, other))
  }
}

// An edit is listed for the first of these reasons that applies, and otherwise not at all.
pub proof fn edits_are_listed_for_these_reasons(merge: Merge, slot: Slot) {
  spec reason = merge.ambiguity(slot)?.reason
  spec is_edit =
    merge.found[slot] != merge.base[slot] and merge.found[slot] != coarse_route(merge.rich[slot])
  claim if not is_edit { reason is none }
  claim if is_edit { (reason == :conflict) == is_conflict(merge, slot) }
  claim if is_edit and reason != :conflict { (reason == :twins) == has_twins(merge, slot) }
  claim if is_edit and reason is not some(:conflict | :twins) {
    (reason == :rewired) == is_rewired(merge, slot)
  }

  claim if is_edit and reason is not some(:conflict | :twins | :rewired) {
    (reason == :doubled) == doubles_unseen_route(merge, slot)
  }

  prove every other in 0..slot_count {
    if is_edit and (may_be_rewired(merge, slot, other) or may_be_rewired(merge, other, slot)) {
      reason is some(:conflict | :twins | :rewired)
    }
  } by {
    rewiring_is_listed(merge, slot, other)
  }

  only_rewiring_is_called_so(merge, slot)
}

// A slot that wasn't edited is listed just if the old firmware didn't see its route, and edited one
// with the same ends in a slot that a newer save had changed. The route stays as it was saved.
pub proof fn other_slots_are_listed_for_this_reason(merge: Merge, slot: sound.Slot) {
  spec is_out_of_sight =
    slot >= slot_count or (merge.found[slot] == merge.base[slot] and not was_seen(merge, slot))
  spec was_edited = any from in 0..slot_count {
    have_both_ends(taken(merge, from), coarse_route(merge.rich[slot])) and not was_seen(merge, from)
  }

  claim (merge.displaced(slot) is not none) == (is_out_of_sight and was_edited)
  claim if merge.displaced(slot) is some(listed) {
    listed.slot == slot and listed.chosen() == merge.rich[slot] and listed.set_aside() is none
  }
}

proof fn rewiring_is_listed(merge: Merge, slot: Slot, other: Slot) {
  spec is_listed = merge.ambiguity(slot)?.reason is some(:conflict | :twins | :rewired)
    or merge.found[slot] == coarse_route(merge.rich[slot])
  claim if may_be_rewired(merge, slot, other) { is_listed }
  claim if may_be_rewired(merge, other, slot) { is_listed }
}

proof fn only_rewiring_is_called_so(merge: Merge, slot: Slot) {
  claim if merge.ambiguity(slot)?.reason == :rewired { is_rewired(merge, slot) }
}
