// Generated histories of commands, some of which stop partway, and of the old firmware's work.
import server/scenarios { CommandResult, read_file_bytes, remove_file, run_command }
import ../main { with_no_bank }
import ./helpers {
  Shown, Syncs, contents_of, earlier_sounds, expect_gone, files_of, fill_folder, holdings, output,
  presets, shown_in, stopping_after, under_old_firmware,
}
import ./samples { no_preset, taken_for_rename }

type Small = Int where 1 <= it <= 3

// A command with a number of syncs may stop partway, so that the next finds what it left.
type Action =
  | save(Small, Syncs?)
  | startup(Syncs?)
  | dismiss(Syncs?)
  | turn(Small)           // The old firmware turns the noise.
  | rewire(Small, Small)  // It gives a slot's route a new target.

type History = List<Action> where it.size <= 12

// Each take differs from the others in every line that the old firmware sees.
fn numbered_take(number: Small) -> Text {
  """
    noise {number}001 slew=7
    cutoff {number}555 curve=stepped
    route 1 lfo pitch {number}301 via=wheel
    route 2 lfo shape {number}402 via=pedal
    route 4 wheel drive {number}503 curve=exponential
    route 9 pedal volume {number}604 via=lfo
    """
}

fn act(action: Action) -> CommandResult {
  match action {
    :save(number, syncs) => stopping_after(syncs, "save pad", numbered_take(number))
    :startup(syncs) => stopping_after(syncs, "startup")
    :dismiss(syncs) => stopping_after(syncs, "dismiss pad")
    :turn(value) => stopping_after(none, "old change pad 'noise {value}'")
    :rewire(slot, number) => {
      target = ["decay", "attack", "volume"][number - 1]
      stopping_after(none, "old change pad 'route {slot} lfo {target} 1'")
    }
  }
}

fn Shown.sound(self) -> Shown { Shown { ..self, listed: [] } }

test "through any history of stopped commands and old edits, nothing is lost" (history: History)
    with scenarios {
  with_no_bank(() => {
    expect output("save pad", numbered_take(1)) == ""
    var before = shown_in(numbered_take(1))

    // What each firmware loaded just after the rich file was last replaced.
    var committed = copy before, given = shown_in(output("old load pad"))
    var committed_earlier = List<Shown>(), earlier_before = List<Shown>()
    for action in history {
      rich_file = read_file_bytes("bank/pad.preset")
      ended = act(action)
      is_committed = read_file_bytes("bank/pad.preset") != rich_file
      now = shown_in(output("load pad"))
      if ended.exit_code == 0 and action is :save(_, _) | :dismiss(_) { expect is_committed }

      match action {
        :save(number, _) if is_committed => expect now
          == Shown { ..shown_in(numbered_take(number)), listed: before.listed }
        :dismiss(_) if is_committed => expect now == Shown { ..before, listed: [] }
        :save(_, _) | :dismiss(_) | :startup(_) => expect now == before
        :turn(value) => {
          // A knob that ends up where the old firmware found it counts as untouched.
          is_back = given.noise == "noise {value}"
          noise = if is_back { committed.noise } else { "noise {value * 129} slew=7" }
          expect now == Shown { ..before, noise }
        }
        :rewire(_, _) => {
          expect (now.noise, now.untouched) == (before.noise, before.untouched)
          expect now.listed.first_items(committed.listed.size) == committed.listed
        }
      }

      if ended.exit_code == 0 and action is :startup(_) {
        expect ended.stdout.ends_with(now.listed.map(line => "  {line[2..]}\n").join(""))
      }

      earlier = earlier_sounds("pad").map(text => shown_in(text))
      if action is not :turn(_) | :rewire(_, _) {
        expect earlier == earlier_before
      } else if now.sound() == committed.sound() {
        expect earlier == committed_earlier
      } else {
        expect earlier == [committed.sound()] + committed_earlier.first_items(7)
      }

      if is_committed {
        (committed, given) = (now, shown_in(output("old load pad")))
        committed_earlier = earlier
      }

      (before, earlier_before) = (now, earlier)
    }
  })
}

type Place = a | b | c | d
type Pair = Int where 1 <= it <= 2

// What a musician does to a bank of a few names, of which the first two start as presets.
type Shuffle =
  | copy(Place, Place)
  | rename(Place, Place)
  | remove(Place)
  | turn(Place, Pair)
  | save(Place, Pair, Pair, Syncs?)  // The second number is lost in the companion.
  | startup(Syncs?)
  | delete(Place, Syncs?)

type Shuffles = List<Shuffle> where it.size <= 10

// Returns the name that a startup would say this one was renamed from.
fn former_name(name: Str) -> Text? {
  fill_folder("probe", contents_of("bank"))
  for line in run_command("probe startup").stdout.lines() {
    if line.strip_prefix("{name}: renamed from ") is some(rest) { return copy rest.cut(' ').0 }
  }

  none
}

// No other name changes, and this one has all that it had or is gone.
fn try_deleting(place: Place, syncs: Syncs?) {
  var expected = Place.all.map(other => holdings(other.name))
  if expected[Int(place)] is none {
    expect presets("delete {place.name}") == no_preset(place.name)
  } else if former_name(place.name) is some(former) {
    expect presets("delete {place.name}") == taken_for_rename(place.name, former)
  } else {
    ended = stopping_after(syncs, "delete {place.name}")
    if ended.exit_code == 0 or holdings(place.name) is none {
      expect_gone(place.name)
      expected[Int(place)] = none
    }
  }

  expect Place.all.map(other => holdings(other.name)) == expected
}

test "through any history of renames and copies, startup changes nothing that loads" (
  shuffles: Shuffles,
) with scenarios {
  set_time_limit(120s)
  with_no_bank(() => {
    expect (output("save a", "noise 131 slew=1"), output("save b", "noise 261 slew=1")) == ("", "")
    for shuffle in shuffles + [:startup(none)] {
      match shuffle {
        :copy(from, to) => _ = presets("old copy {from.name} {to.name}")
        :rename(from, to) => _ = presets("old rename {from.name} {to.name}")
        :remove(place) => if files_of(place.name)[1] is not none {
          remove_file("bank/{place.name}.pat")
        }
        :turn(place, value) => under_old_firmware(["change {place.name} 'noise {value}'"])
        :save(place, value, slew, syncs) => {
          others = Place.all.filter(other => other != place)
          before = others.map(other => holdings(other.name))
          _ = stopping_after(syncs, "save {place.name}", "noise {value * 130 + 1} slew={slew}")
          expect others.map(other => holdings(other.name)) == before
        }
        :startup(syncs) => {
          before = Place.all.map(place => holdings(place.name))
          _ = stopping_after(syncs, "startup")
          expect Place.all.map(place => holdings(place.name)) == before
        }
        :delete(place, syncs) => try_deleting(place, syncs)
      }
    }

    expect output("startup").lines().all(line => line.ends_with(": in step"))
  })
}
