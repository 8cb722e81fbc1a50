// Works out where each new name came from. The old firmware leaves no trace of a rename or a copy,
// so this goes by contents alone.
import ./bank { Name }
import ./patch { Patch }
import ./recovery { Files }
import ./sound { Sound }

// A sound that a new name may be a copy of, and the preset that has or had it.
pub data Offer { name: Name, sound: Sound }

pub type Origin =
  | renamed(Name)
  | copied(Offer)
  | imported(Frozen<List<Name>>)  // the presets that it could be a copy of, if their sounds differ

// What the rules need to know of the presets that have a rich file.
pub type Sources { missing: Map<Patch, List<Name>> = Map(), offers: List<Offer> = [] }

pub fn Sources.new() -> Sources { Sources {} }

pub fn Sources.add(edit self, name: Name, files: Files) {
  record = files.record else return
  if files.missing_companion() is some(given) { @missing.get_or_insert(given, []).push(name) }

  @offers.push(Offer { name, sound: record.preset.sound })
  if files.recover() is some(found) and found.preset.sound != record.preset.sound {
    @offers.push(Offer { name, sound: found.preset.sound })
  }
}

// Takes each new name's companion, in order of name, and returns the origins with the renames
// first.
pub fn Sources.trace(self, new_names: Map<Name, Patch>) -> Map<Name, Origin> {
  claim every name, origin in result {
    new_names.get(name) is some(companion) and @fits(origin, companion)
  }

  var origins = Map<Name, Origin>(), moved_to = Map<Name, Name>()
  for name, companion in new_names {
    invariant every traced, origin in origins {
      new_names.get(traced) is some(found) and @fits(origin, found)
    }

    some([former]) = @missing.get(companion) else continue
    if moved_to.has(former) { continue }
    moved_to[former] = name
    origins[name] = :renamed(former)
  }

  var fitting = Map<Patch, List<Offer>>()
  for offer in @offers {
    invariant every reduced, offers in fitting {
      every held in offers { held.sound.reduced() == reduced }
    }

    name = moved_to.get(offer.name) else offer.name
    fitting.get_or_insert(offer.sound.reduced(), []).push(Offer { ..offer, name })
  }

  // Thousands of new names may have the same companion, so each companion is judged once.
  var judged = Map<Patch, Origin>()
  for name, companion in new_names {
    invariant every traced, origin in origins {
      new_names.get(traced) is some(found) and @fits(origin, found)
    }

    invariant every found, origin in judged { @fits(origin, found) }

    if origins.has(name) { continue }
    origins[name] = judged.get_or_insert_by(companion, () => judge(fitting.get(companion) else []))
  }

  origins
}

// A rename is of the only preset that's missing that companion, and a copy's sound reduces to it.
spec fn Sources.fits(self, origin: Origin, companion: Patch) -> Bool {
  match origin {
    :renamed(former) => @missing.get(companion) is some(formers) and formers == [former]
    :copied(offer) => offer.sound.reduced() == companion
    :imported(_) => true
  }
}

fn judge(fitting: [Offer]) -> Origin {
  // It never picks one of several sounds, and never passes over one that's alone.
  claim (result is :copied(_))
    == (fitting.size > 0 and every offer in fitting { offer.sound == fitting[0].sound })
  claim if result is :copied(source) { fitting.has(source) }
  claim result is not :renamed(_)

  first = fitting.min_by(offer => offer.name[..]) else return :imported(Frozen.of([]))
  if fitting.all(offer => offer.sound == first.sound) { return :copied(first) }
  :imported(Frozen.of(Set.of(fitting.map(offer => offer.name)).keys().sorted()))
}
