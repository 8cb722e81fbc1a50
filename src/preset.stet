// A rich preset, and how the old firmware's edits are folded into it.
import ./panel { control_count }
import ./patch { Patch }
import ./routes { Ambiguity, Merge }
import ./sound { Knob, Sound, coarse_route, coarse_value, fine_value }

pub const max_earlier = 8

// The sounds that folds have replaced, newest first.
pub type EarlierSounds = List<Sound> where it.size <= max_earlier

// The ambiguous routes and the earlier sounds are saved with the sound, so that a crash can't lose
// them.
pub data Preset { sound: Sound, ambiguities: List<Ambiguity> = [], earlier: EarlierSounds = [] }

// Folds in the edits that turned `base` into `found`. After a crash, `base` may be older than this
// preset, so a difference from the preset itself doesn't show an edit.
pub fn Preset.folded(self, base: Patch, found: Patch) -> Preset {
  claim if found == base { result == self }
  claim if found == @sound.reduced() { result.sound == @sound }

  // What wasn't touched keeps its precision and its hidden settings.
  claim every at in 0..control_count {
    if found.values[at] == base.values[at] { result.sound.knobs[at] == @sound.knobs[at] }
  }

  claim every slot in 0..sound.slot_count {
    if slot >= patch.slot_count or found.routes[slot] == base.routes[slot] {
      result.sound.routes[slot] == @sound.routes[slot]
    }
  }

  // Nor does a route change if the old firmware was given a stale one in its place.
  claim every slot in 0..patch.slot_count {
    if coarse_route(@sound.routes[slot]) != base.routes[slot] {
      result.sound.routes[slot] == @sound.routes[slot]
    }
  }

  // A knob that was turned gets its new value, and nothing else about it changes.
  claim every at in 0..control_count {
    knob = result.sound.knobs[at]
    if found.values[at] != base.values[at] {
      coarse_value(knob.value) == found.values[at]
        and knob == Knob { ..@sound.knobs[at], value: knob.value }
    }
  }

  // An edit to a route is folded in or listed.
  claim every slot in 0..patch.slot_count {
    found.routes[slot] == base.routes[slot]
      or coarse_route(result.sound.routes[slot]) == found.routes[slot]
      or any listed in result.ambiguities {
        listed.slot == slot
          and listed.rich == @sound.routes[slot]
          and coarse_route(listed.edited) == found.routes[slot]
      }
  }

  // Each slot gets the merge's route, and none of its ambiguities is left out.
  claim every slot in 0..patch.slot_count {
    edits = Merge { rich: @sound.routes, base: base.routes, found: found.routes }
    result.sound.routes[slot] == edits.route(slot)
      and if edits.ambiguity(slot) is some(listed) { result.ambiguities.has(listed) }
  }

  claim every slot in 0..sound.slot_count {
    edits = Merge { rich: @sound.routes, base: base.routes, found: found.routes }
    if edits.displaced(slot) is some(listed) { result.ambiguities.has(listed) }
  }

  // Nothing else is added to the list.
  claim every at in @ambiguities.size..result.ambiguities.size {
    edits = Merge { rich: @sound.routes, base: base.routes, found: found.routes }
    listed = result.ambiguities[at]
    edits.displaced(listed.slot) == listed
      or (listed.slot < patch.slot_count and edits.ambiguity(listed.slot) == listed)
  }

  // What was listed stays listed.
  claim result.ambiguities.first_items(@ambiguities.size) == @ambiguities

  var knobs = @sound.knobs
  for at in 0..control_count {
    value = found.values[at]
    if value != base.values[at] and value != coarse_value(knobs[at].value) {
      knobs[at].value = fine_value(value)
    }
  }

  merge = Merge { rich: @sound.routes, base: base.routes, found: found.routes }
  var slots = @sound.routes, ambiguities = @ambiguities
  for slot in 0..patch.slot_count {
    slots[slot] = merge.route(slot)
    if merge.ambiguity(slot) is some(listed) { ambiguities.push(listed) }
  }

  for slot in 0..sound.slot_count {
    if merge.displaced(slot) is some(listed) { ambiguities.push(listed) }
  }

  changed = Sound { knobs, routes: slots }
  Preset { sound: changed, ambiguities, earlier: @earlier_after(changed) }
}

// Takes this preset for a copy of `source` that was then edited under the old firmware.
pub fn Preset.inherited(self, source: Sound) -> Preset {
  // The old firmware hears no difference.
  claim result.sound.reduced() == @sound.reduced()

  // The sound and the new ambiguous routes are just those of the source's fold.
  spec edited = Preset { sound: source }.folded(source.reduced(), @sound.reduced())
  claim result.sound == edited.sound and result.ambiguities == @ambiguities + edited.ambiguities

  claim if result.sound == @sound {
    result.earlier == @earlier
  } else {
    result.earlier.size == min(@earlier.size + 1, 8)
      and result.earlier[0] == @sound
      and every at in 1..result.earlier.size { result.earlier[at] == @earlier[at - 1] }
  }

  heir = Preset { sound: source }.folded(source.reduced(), @sound.reduced())
  Preset {
    sound: heir.sound,
    ambiguities: @ambiguities + heir.ambiguities,
    earlier: @earlier_after(heir.sound),
  }
}

// Returns the earlier sounds as a fold that ends at `changed` leaves them.
fn Preset.earlier_after(self, changed: Sound) -> EarlierSounds {
  var earlier: List<Sound> = @earlier
  if changed != @sound {
    earlier.truncate(max_earlier - 1)
    earlier.insert(0, @sound)
  }

  earlier
}
