import ./panel { Control }
import ./sound { Route }

fn with_first_knobs(values: [sound.Value]) -> Preset {
  var rich = Sound {}
  for at, value in values {
    rich.knobs[at] = Knob { value, curve: :stepped, slew_ms: 40 }
  }

  Preset { sound: rich }
}

test "only the knob that was turned loses its precision" {
  saved = with_first_knobs([1001, 2002])
  var found = saved.sound.reduced()
  found.values[1] = 100
  expect saved.folded(saved.sound.reduced(), found)
    == Preset { ..with_first_knobs([1001, 12_900]), earlier: [saved.sound] }
}

test "in a stale companion, only the knobs that were turned count" {
  stale = with_first_knobs([1001, 1001, 1001]).sound.reduced()
  var found = copy stale
  found.values[1] = 100
  found.values[2] = 70  // This is where the interrupted save put it too.
  saved = with_first_knobs([9001, 9001, 9001])
  expect saved.folded(stale, found)
    == Preset { ..with_first_knobs([9001, 12_900, 9001]), earlier: [saved.sound] }
}

test "an ambiguous route is listed whole, and stays listed through later edits" {
  vibrato = Route { source: :lfo, target: :pitch, depth: 301, via: :wheel }
  wobble = Route { source: :lfo, target: :cutoff, depth: 260 }
  var saved = Preset { sound: Sound {} }
  saved.sound.routes[2] = vibrato
  var found = Patch {}
  found.routes[2] = coarse_route(wobble)

  rewired = saved.folded(saved.sound.reduced(), found)
  expect rewired.ambiguities
    == [Ambiguity { slot: 2, reason: :rewired, rich: vibrato, edited: wobble }]
  expect rewired.folded(found, Patch {}).ambiguities == rewired.ambiguities
}

test "with no crash, the old firmware gets back just what it saved" (rich: Sound, found: Patch) {
  expect Preset { sound: rich }.folded(rich.reduced(), found).sound.reduced() == found
}

// These tests play a musician, who knows which route is which. Few ends and depths are drawn, so
// that they often coincide.
type Ends = Int where 0 <= it < 4
type Amount = Int where 1 <= it <= 3
type Slots = [Route?; patch.slot_count]

// Each route has a `via` of its own, and a depth that the old firmware can't hold.
fn numbered_route(number: patch.Slot, ends: Ends, amount: Amount) -> Route {
  Route {
    source: if ends < 2 { :lfo } else { :wheel },
    target: if ends % 2 == 0 { :pitch } else { :cutoff },
    depth: amount * 128 + 10 + number,
    via: Control.all[number],
  }
}

fn after_downgrade(before: Slots, after: Slots) -> Preset {
  var saved = Preset { sound: Sound {} }, found = Patch {}
  for slot in 0..patch.slot_count {
    saved.sound.routes[slot] = before[slot]
    found.routes[slot] = coarse_route(after[slot])
  }

  saved.folded(saved.sound.reduced(), found)
}

type Move = swap(patch.Slot, patch.Slot) | deepen(patch.Slot, Amount) | remove(patch.Slot)

test "routes with different ends are followed through any moves, new depths and removals" (
  amounts: [Amount?; patch.slot_count],
  moves: List<Move>,
) {
  var before: Slots = [none; patch.slot_count]
  for slot, amount in amounts {
    before[slot] = amount.map(drawn => numbered_route(slot, slot, drawn))
  }

  var meant = copy before
  for move in moves {
    match move {
      :swap(a, b) => meant.swap(a, b)
      :remove(slot) => meant[slot] = none
      :deepen(slot, amount) => if edit meant[slot] is some(route) {
        original = before.first_where(held => held?.via == route.via) else panic("none is added")
        route.depth = original?.depth else panic("it has a via")
        if route.depth / 128 != amount { route.depth = amount * 130 }
      }
    }
  }

  expect after_downgrade(before, meant).sound.routes[..patch.slot_count] == meant
}

type NearSlot = Int where 0 <= it < patch.slot_count + 2  // Two of these are hidden.

test "however an interrupted save moved the routes, one that's removed is gone or listed" (
  amounts: [Amount?; patch.slot_count],
  swaps: List<(NearSlot, NearSlot)>,
  removed: patch.Slot,
  shifts_the_rest: Bool,
) {
  var saved = Preset { sound: Sound {} }
  for slot, amount in amounts {
    saved.sound.routes[slot] = amount.map(drawn => numbered_route(slot, slot, drawn))
  }

  (stale, route) = (saved.sound.reduced(), saved.sound.routes[removed])
  if route is none { return }
  for (a, b) in swaps { saved.sound.routes.swap(a, b) }

  var found = copy stale
  found.routes[removed] = none
  if shifts_the_rest {
    for slot in removed + 1..patch.slot_count { found.routes.swap(slot - 1, slot) }
  }

  folded = saved.folded(stale, found)
  expect not folded.sound.routes.has(route)
    or folded.ambiguities.any(listed => listed.chosen() == route)
}

test "when any routes are changed in place, none silently loses or gains hidden settings" (
  routes: [(Ends, Amount); patch.slot_count],
  changes: [(Ends, Amount)?; patch.slot_count],
) {
  var before: Slots = [none; patch.slot_count], meant: Slots = [none; patch.slot_count]
  for slot, (ends, amount) in routes {
    before[slot] = numbered_route(slot, ends, amount)
    (new_ends, new_amount) = changes[slot] else (ends, amount)
    meant[slot] = numbered_route(slot, new_ends, new_amount)
  }

  folded = after_downgrade(before, meant)
  for slot in 0..patch.slot_count {
    (was, now) = (coarse_route(before[slot]), coarse_route(meant[slot]))

    // With both of its ends changed it's another route, and an exact copy is taken for a move.
    is_replaced = was?.source != now?.source and was?.target != now?.target
    looks_moved = [0, 1, 2, 3].any(
      other => other != slot
        and coarse_route(before[other]) != coarse_route(meant[other])
        and (coarse_route(meant[other]) == was or coarse_route(before[other]) == now)
    )
    if was != now and (is_replaced or looks_moved) { continue }

    expect folded.sound.routes[slot]?.via == before[slot]?.via
      or folded.ambiguities.any(listed => listed.slot == slot and listed.rich == before[slot])
  }
}

test "an heir reduces to just what it did before" (heir: Preset, source: Sound) {
  expect heir.inherited(source).sound.reduced() == heir.sound.reduced()
}
