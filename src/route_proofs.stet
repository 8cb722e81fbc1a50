// What can become of a route's hidden settings, from the musician's side. These use none of
// routes.stet's helpers, so that a slip in one can't change the claims too.
import ./patch { Slot, slot_count }
import ./routes { Merge }
import ./sound { Route, coarse_route, fine_depth }

spec fn have_both_ends(first: patch.Route?, second: patch.Route?) -> Bool {
  first is some(a) and second is some(b) and (a.source, a.target) == (b.source, b.target)
}

spec fn have_an_end(first: patch.Route?, second: patch.Route?) -> Bool {
  first is some(a) and second is some(b) and (a.source == b.source or a.target == b.target)
}

spec fn differ_only_in_depth(first: Route?, second: Route?) -> Bool {
  first is some(a) and second is some(b) and a == Route { ..b, depth: a.depth }
}

// What the old firmware took out of a slot, and what it put in.
spec fn taken(merge: Merge, slot: Slot) -> patch.Route? {
  if merge.found[slot] == merge.base[slot] { none } else { merge.base[slot] }
}

spec fn put(merge: Merge, slot: Slot) -> patch.Route? {
  if merge.found[slot] == merge.base[slot] { none } else { merge.found[slot] }
}

// Whether the old firmware was given the route that the rich preset has in this slot.
spec fn was_seen(merge: Merge, slot: Slot) -> Bool {
  merge.base[slot] == coarse_route(merge.rich[slot])
}

spec fn has_unseen_edit(merge: Merge) -> Bool {
  any slot in 0..slot_count {
    merge.found[slot] != merge.base[slot] and not was_seen(merge, slot)
  }
}

// Whether one slot gave up a route, one got a route with its ends, and no other slot did either.
spec fn is_only_match(merge: Merge, from: Slot, to: Slot) -> Bool {
  have_both_ends(taken(merge, from), put(merge, to)) and every other in 0..slot_count {
    (other == from or not have_both_ends(taken(merge, other), put(merge, to)))
      and (other == to or not have_both_ends(put(merge, other), put(merge, to)))
  }
}

// Whether the route in `to` is accounted for, and so isn't what became of the one in `from`.
spec fn is_another_route(merge: Merge, from: Slot, to: Slot) -> Bool {
  (was, now) = (taken(merge, from), put(merge, to))
  if now is none or (to != from and not have_an_end(was, now)) { return true }
  if have_both_ends(was, now) { return false }

  // In its own slot and with one of its ends, only an exact copy of another route will do.
  if to == from and have_an_end(was, now) {
    return any other in 0..slot_count { taken(merge, other) == now }
  }

  any other in 0..slot_count { have_both_ends(taken(merge, other), now) }
}

// A route that got a new depth, in its own slot or another, changes in nothing else.
pub proof fn new_depth_keeps_hidden_settings(merge: Merge, from: Slot, to: Slot) {
  require is_only_match(merge, from, to)
  require if from == to { was_seen(merge, from) } else { not has_unseen_edit(merge) }

  claim differ_only_in_depth(merge.route(to), merge.rich[from])
  claim if merge.found[to] is some(now) and now != merge.base[from] {
    merge.route(to)?.depth == fine_depth(now.depth)
  }
}

// Unless it's listed, a route loses its hidden settings only if it was plainly removed.
pub proof fn only_a_removed_route_is_lost(merge: Merge, from: Slot) {
  require merge.rich[from] is not none and merge.ambiguity(from) is none

  claim merge.route(from) == merge.rich[from]
    or any to in 0..slot_count {
      is_only_match(merge, from, to) and differ_only_in_depth(merge.route(to), merge.rich[from])
    }
    or (was_seen(merge, from)
      and taken(merge, from) is not none
      and every to in 0..slot_count { is_another_route(merge, from, to) })

  if merge.route(from) != merge.rich[from] {
    prove every to in 0..slot_count {
      if have_both_ends(taken(merge, from), put(merge, to)) {
        is_only_match(merge, from, to) and differ_only_in_depth(merge.route(to), merge.rich[from])
      }
    } by {
      unlisted_route_is_followed(merge, from, to)
    }
  }
}

proof fn unlisted_route_is_followed(merge: Merge, from: Slot, to: Slot) {
  require merge.ambiguity(from) is none and merge.route(from) != merge.rich[from]

  claim if have_both_ends(taken(merge, from), put(merge, to)) { is_only_match(merge, from, to) }
  claim if have_both_ends(taken(merge, from), put(merge, to)) {
    differ_only_in_depth(merge.route(to), merge.rich[from])
  }
}

// Hidden settings reach a slot only from a route with the same ends. Unless the slot is listed,
// just one route fits, and it isn't left behind as well.
pub proof fn hidden_settings_stay_with_their_route(merge: Merge, to: Slot) {
  spec now = merge.route(to)

  require now != merge.rich[to]
    and now is some(route)
    and (route.curve is not :linear or route.via is not none)

  claim any from in 0..slot_count {
    differ_only_in_depth(now, merge.rich[from])
      and was_seen(merge, from)
      and have_both_ends(taken(merge, from), put(merge, to))
      and if merge.ambiguity(to) is none {
        is_only_match(merge, from, to)
          and (from == to or not differ_only_in_depth(merge.route(from), now))
      }
  }
}
