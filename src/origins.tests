import ./preset { Preset }
import ./recovery { Companion, Record }

// Each of these two patches has two sounds that reduce to it.
type Coarse = Int where 1 <= it <= 2
data Take { coarse: Coarse, is_slewed: Bool }

fn patch_of(coarse: Coarse) -> Patch { sound_of(Take { coarse, is_slewed: false }).reduced() }

fn sound_of(drawn: Take) -> Sound {
  var rich = Sound {}
  rich.knobs[0] = sound.Knob {
    value: drawn.coarse * 129,
    slew_ms: if drawn.is_slewed { 9 } else { 0 },
  }

  rich
}

type Left = missing | damaged | whole(Coarse)
type LastSave = finished | stopped(Coarse?)  // with the companion that it found

type Entry = new(Coarse) | rich(Take, LastSave, Left)
type Entries = List<Entry> where it.size <= 7

fn files_of(entry: Entry) -> Files {
  match entry {
    :new(coarse) => Files { companion: :whole(patch_of(coarse)) }
    :rich(drawn, last_save, left) => Files {
      record: Record {
        preset: Preset { sound: sound_of(drawn) },
        side: :a,
        replaced: if last_save is :stopped(found) { found.map(patch_of) } else { patch_of(1) },
      },
      companion: match left {
        :missing => :missing
        :damaged => :damaged
        :whole(coarse) => :whole(patch_of(coarse))
      },
      has_pending: [last_save is :stopped(_), false],
    }
  }
}

// The entries are named p0, p1 and so on.
fn name_at(at: Int) -> Name { "p{at}" }

fn traced(entries: [Entry]) -> Map<Name, Origin> {
  var sources = Sources(), new_names = Map<Name, Patch>()
  for at, entry in entries {
    sources.add(name_at(at), files_of(entry))
    if files_of(entry).new_companion() is some(companion) { new_names[name_at(at)] = companion }
  }

  sources.trace(new_names)
}

// The model is slow, and follows README.md's words. It moves each renamed entry to its new name.

fn is_renamed_to(entry: Entry, coarse: Coarse) -> Bool {
  match entry {
    :rich(drawn, :finished, :missing) => drawn.coarse == coarse
    :rich(_, :stopped(stale), :missing) => stale == coarse
    else => false
  }
}

fn offered_by(entry: Entry) -> List<Take> {
  :rich(drawn, last_save, left) = entry else return []
  given = if last_save is :stopped(stale) { stale } else { drawn.coarse }
  if left is :whole(coarse) and given != coarse {
    [drawn, Take { ..drawn, coarse }]
  } else {
    [drawn]
  }
}

fn modeled(entries: [Entry]) -> Map<Name, Origin> {
  var origins = Map<Name, Origin>(), bank = entries.map(entry => some(entry))
  for at, entry in entries {
    :new(coarse) = entry else continue
    former = entries.find_where(other => is_renamed_to(other, coarse)) else continue
    if entries.count(other => is_renamed_to(other, coarse)) == 1 and not entries[..at].has(entry) {
      origins[name_at(at)] = :renamed(name_at(former))
      bank[at] = bank[former].take()
    }
  }

  for at, entry in bank {
    some(:new(coarse)) = entry else continue
    var names = List<Name>(), takes = List<Take>()
    for other, held in bank {
      for drawn in offered_by(held else continue) {
        if drawn.coarse != coarse { continue }
        names.push_unique(name_at(other))
        takes.push_unique(drawn)
      }
    }

    origins[name_at(at)] = match takes {
      [only] => :copied(Offer { name: names[0], sound: sound_of(only) })
      else => :imported(Frozen.of(names))
    }
  }

  origins
}

test "the origins in any bank are those that a plain model finds" (entries: Entries) {
  expect traced(entries).entry_list() == modeled(entries).entry_list()
}

fn every_entry() -> List<Entry> {
  var entries: List<Entry> = [:new(1), :new(2)]
  last_saves: List<LastSave> = [:finished, :stopped(none), :stopped(1), :stopped(2)]
  lefts: List<Left> = [:missing, :damaged, :whole(1), :whole(2)]
  for coarse in 1..=2 {
    for is_slewed in [false, true] {
      for last_save in last_saves {
        for left in lefts {
          entries.push(:rich(Take { coarse, is_slewed }, last_save, left))
        }
      }
    }
  }

  entries
}

test "so are those of two new names beside any two other entries" {
  for first in every_entry() {
    for second in every_entry() {
      for coarse in 1..=2 {
        entries: List<Entry> = [:new(coarse), first, second, :new(1)]
        expect traced(entries).entry_list() == modeled(entries).entry_list()
      }
    }
  }
}
