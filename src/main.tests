// These tests run the real main on a simulated machine.
import file_details
import sim
import server/scenarios {
  CommandResult, check_concurrent, read_file_bytes, remove_file, run_command, start_command, wait,
  write_file,
}
import ./scenes/helpers {
  Contents, Shown, Syncs, bytes_of, contents_of, earlier_sounds, expect_gone, files_of, fill_folder,
  holdings, interrupt_save_leaving_stale_companion, link, output, presets, shown_in, stopping_after,
  under_old_firmware, with_pad, without_zeros,
}
import ./scenes/samples { coarse_pad, failure, finished, lead, no_preset, pad, taken_for_rename }

// Runs a test's commands on a machine that has no files.
pub fn with_no_bank(scene: fn()) { scenarios.run(main, autostart: false, scene) }

table Concurrent | arguments: Str {
  noise          | "bank change pad 'noise 500'"
  drive          | "bank change pad 'drive 700'"
  dismiss        | "bank dismiss pad"
  startup        | "bank startup"
  load           | "bank load pad"
  earlier        | "bank earlier pad"
}

test "two commands at once act as if one ran after the other" (
  first: Concurrent,
  second: Concurrent,
) with scenarios {
  with_pad(() => {
    under_old_firmware(["change pad 'cutoff 3' 'route 1 lfo shape 2'"])
    check_concurrent(first.arguments, second.arguments, reads: [
      "bank load pad", "bank old load pad", "bank earlier pad", "bank earlier pad 2",
    ])
  })
}

type Small = Int where 1 <= it <= 3

// A command with a number of syncs may stop partway, so that the next finds what it left.
type Action =
  | save(Small, Syncs?)
  | startup(Syncs?)
  | dismiss(Syncs?)
  | turn(Small)           // The old firmware turns the noise.
  | rewire(Small, Small)  // It gives a slot's route a new target.

type History = List<Action> where it.size <= 12

// Each take differs from the others in every line that the old firmware sees.
fn numbered_take(number: Small) -> Text {
  """
    noise {number}001 slew=7
    cutoff {number}555 curve=stepped
    route 1 lfo pitch {number}301 via=wheel
    route 2 lfo shape {number}402 via=pedal
    route 4 wheel drive {number}503 curve=exponential
    route 9 pedal volume {number}604 via=lfo
    """
}

fn Shown.sound(self) -> Shown { Shown { ..self, listed: [] } }

fn act(action: Action) -> CommandResult {
  match action {
    :save(number, syncs) => stopping_after(syncs, "save pad", numbered_take(number))
    :startup(syncs) => stopping_after(syncs, "startup")
    :dismiss(syncs) => stopping_after(syncs, "dismiss pad")
    :turn(value) => stopping_after(none, "old change pad 'noise {value}'")
    :rewire(slot, number) => {
      target = ["decay", "attack", "volume"][number - 1]
      stopping_after(none, "old change pad 'route {slot} lfo {target} 1'")
    }
  }
}

test "through any history of stopped commands and old edits, nothing is lost" (history: History)
    with scenarios {
  with_no_bank(() => {
    expect output("save pad", numbered_take(1)) == ""
    var before = shown_in(numbered_take(1))

    // What each firmware loaded just after the rich file was last replaced.
    var committed = copy before, given = shown_in(output("old load pad"))
    var committed_earlier = List<Shown>(), earlier_before = List<Shown>()
    for action in history {
      rich_file = read_file_bytes("bank/pad.preset")
      ended = act(action)
      is_committed = read_file_bytes("bank/pad.preset") != rich_file
      now = shown_in(output("load pad"))
      if ended.exit_code == 0 and action is :save(_, _) | :dismiss(_) { expect is_committed }

      match action {
        :save(number, _) if is_committed => expect now
          == Shown { ..shown_in(numbered_take(number)), listed: before.listed }
        :dismiss(_) if is_committed => expect now == Shown { ..before, listed: [] }
        :save(_, _) | :dismiss(_) | :startup(_) => expect now == before
        :turn(value) => {
          // A knob that ends up where the old firmware found it counts as untouched.
          is_back = given.noise == "noise {value}"
          noise = if is_back { committed.noise } else { "noise {value * 129} slew=7" }
          expect now == Shown { ..before, noise }
        }
        :rewire(_, _) => {
          expect (now.noise, now.untouched) == (before.noise, before.untouched)
          expect now.listed.first_items(committed.listed.size) == committed.listed
        }
      }

      if ended.exit_code == 0 and action is :startup(_) {
        expect ended.stdout.ends_with(now.listed.map(line => "  {line[2..]}\n").join(""))
      }

      earlier = earlier_sounds("pad").map(text => shown_in(text))
      if action is not :turn(_) | :rewire(_, _) {
        expect earlier == earlier_before
      } else if now.sound() == committed.sound() {
        expect earlier == committed_earlier
      } else {
        expect earlier == [committed.sound()] + committed_earlier.first_items(7)
      }

      if is_committed {
        (committed, given) = (now, shown_in(output("old load pad")))
        committed_earlier = earlier
      }

      (before, earlier_before) = (now, earlier)
    }
  })
}

test "two commands that meet new names at once act as if one ran after the other" with scenarios {
  set_time_limit(120s)
  with_pad(() => {
    under_old_firmware(["rename pad warm", "copy warm bright", "change bright 'noise 10'"])
    first = each("startup", "inherit bright warm", "load warm")
    second = each("startup", "change warm 'drive 5'", "inherit warm bright", "load pad")
    check_concurrent("bank {first}", "bank {second}", reads: [
      "bank load warm",
      "bank load bright",
      "bank earlier bright",
    ])
  })
}

type Place = a | b | c | d
type Pair = Int where 1 <= it <= 2

// What a musician does to a bank of a few names, of which the first two start as presets.
type Shuffle =
  | copy(Place, Place)
  | rename(Place, Place)
  | remove(Place)
  | turn(Place, Pair)
  | save(Place, Pair, Pair, Syncs?)  // The second number is lost in the companion.
  | startup(Syncs?)
  | delete(Place, Syncs?)

type Shuffles = List<Shuffle> where it.size <= 10

// Returns the name that a startup would say this one was renamed from.
fn former_name(name: Str) -> Text? {
  fill_folder("probe", contents_of("bank"))
  for line in run_command("probe startup").stdout.lines() {
    if line.strip_prefix("{name}: renamed from ") is some(rest) { return copy rest.cut(' ').0 }
  }

  none
}

// No other name changes, and this one has all that it had or is gone.
fn try_deleting(place: Place, syncs: Syncs?) {
  var expected = Place.all.map(other => holdings(other.name))
  if expected[Int(place)] is none {
    expect presets("delete {place.name}") == no_preset(place.name)
  } else if former_name(place.name) is some(former) {
    expect presets("delete {place.name}") == taken_for_rename(place.name, former)
  } else {
    ended = stopping_after(syncs, "delete {place.name}")
    if ended.exit_code == 0 or holdings(place.name) is none {
      expect_gone(place.name)
      expected[Int(place)] = none
    }
  }

  expect Place.all.map(other => holdings(other.name)) == expected
}

test "through any history of renames and copies, startup changes nothing that loads" (
  shuffles: Shuffles,
) with scenarios {
  set_time_limit(120s)
  with_no_bank(() => {
    expect (output("save a", "noise 131 slew=1"), output("save b", "noise 261 slew=1")) == ("", "")
    for shuffle in shuffles + [:startup(none)] {
      match shuffle {
        :copy(from, to) => _ = presets("old copy {from.name} {to.name}")
        :rename(from, to) => _ = presets("old rename {from.name} {to.name}")
        :remove(place) => if files_of(place.name)[1] is not none {
          remove_file("bank/{place.name}.pat")
        }
        :turn(place, value) => under_old_firmware(["change {place.name} 'noise {value}'"])
        :save(place, value, slew, syncs) => {
          others = Place.all.filter(other => other != place)
          before = others.map(other => holdings(other.name))
          _ = stopping_after(syncs, "save {place.name}", "noise {value * 130 + 1} slew={slew}")
          expect others.map(other => holdings(other.name)) == before
        }
        :startup(syncs) => {
          before = Place.all.map(place => holdings(place.name))
          _ = stopping_after(syncs, "startup")
          expect Place.all.map(place => holdings(place.name)) == before
        }
        :delete(place, syncs) => try_deleting(place, syncs)
      }
    }

    expect output("startup").lines().all(line => line.ends_with(": in step"))
  })
}

test "a delete and another command at once act as if one ran after the other" with scenarios {
  set_time_limit(120s)
  with_pad(() => {
    under_old_firmware(["copy pad warm", "change pad 'noise 10'"])
    other = each("delete pad", "startup", "change pad 'drive 5'", "inherit warm pad", "load pad")
    check_concurrent("bank delete pad", "bank {other}", reads: [
      "bank load pad",
      "bank old load pad",
      "bank load warm",
    ])
  })
}

// Returns what the commands say of `fav` if its files of these kinds are links.
fn refusal_of_fav(kinds: [Text]) -> CommandResult {
  links = kinds.map(kind => "fav.{kind}").join(" and ")
  what = if kinds.size == 1 { "is a symbolic link" } else { "are symbolic links" }
  failure(1, "fav is left as it is, since {links} {what}")
}

test "a stale companion doesn't win through a link, or spoil another preset's copy" with scenarios {
  with_pad(() => {
    under_old_firmware(["copy pad twin"])
    _ = output("startup")
    link("fav.pat", "pad.pat")
    link("fav.preset", "pad.preset")
    interrupt_save_leaving_stale_companion(lead)
    refusal = refusal_of_fav(["preset", "pat"])
    expect presets("load fav") == refusal

    under_old_firmware(["copy twin x"])
    expect presets("startup") == CommandResult {
      ..refusal,
      stdout: """
        pad: {finished}
        twin: in step
        x: copied from twin under the old firmware

        """,
    }

    expect holdings("x") == [pad]
  })
}

// Gives `fav` a pending file, and files with `pad`'s contents, of which one or both are links.
fn link_fav(kinds: [Text], target: Str) {
  write_file("bank/fav.pending-b", "PA")
  for kind in ["preset", "pat"] {
    contents = bytes_of("pad.{kind}")
    write_file(if kinds.has(kind) { "away/pad.{kind}" } else { "bank/fav.{kind}" }, contents)
  }

  for kind in kinds {
    link("fav.{kind}", if target == "away" { "../away/pad.{kind}" } else { "{target}.{kind}" })
  }
}

test "every command refuses a name with a link, wherever that leads, and leaves its files"
    with scenarios {
  set_time_limit(120s)
  with_pad(() => {
    kinds = each<List<Text>>(["preset"], ["pat"], ["preset", "pat"])
    link_fav(kinds, each("pad", "away", "nowhere", "fav"))
    refusal = refusal_of_fav(kinds)
    before = io.list("bank")
    for command in ["save", "load", "earlier", "dismiss", "delete"] {
      expect presets("{command} fav", lead) == refusal
    }

    for command in ["change fav 'noise 1'", "inherit fav pad", "inherit pad fav"] {
      expect presets(command) == refusal
    }

    expect presets("startup") == CommandResult { ..refusal, stdout: "pad: in step\n" }
    expect io.list("bank") == before
  })
}

test "a name with a link is never a new name or the source of one, and holds up no other"
    with scenarios {
  with_pad(() => {
    expect output("save lead", lead) == ""
    under_old_firmware(["copy pad x", "rename lead solo"])
    io.rename("bank/pad.preset", "bank/hidden")
    io.rename("bank/pad.pat", "bank/hidden-too")
    match each("rich", "companion", "new") {
      "rich" => link("pad.preset", "hidden")
      "companion" => {
        io.rename("bank/hidden", "bank/pad.preset")
        link("pad.pat", "hidden-too")
      }
      else => link("pad.pat", "solo.pat")
    }

    expect output("change solo 'noise 5'") == ""
    expect (holdings("solo"), holdings("x")) == (["noise 5\n{lead}"], [coarse_pad])
    expect presets("startup").stdout == "solo: in step\nx: in step\n"
  })
}

const gig_pad = "resonance 3003 slew=7"

test "a bank that's moved into place during a change keeps its preset" with scenarios {
  with_pad(() => {
    expect run_command("gig save pad", gig_pad) == CommandResult {}
    lock = io.lock("bank/")  // This holds the command still.
    running = start_command("bank change pad 'cutoff 2001'")
    wait(1s)
    expect io.Folder.open_to_edit(".").swap("bank", "gig")
    _ = take lock

    expect running.wait_for_exit(1m) == 0
    expect holdings("pad") == [gig_pad]
    expect without_zeros(run_command("gig load pad").stdout) == pad.replace("9001", "2001")
  })
}

// Returns how a command ends in a bank that has these files, and the files that it leaves.
fn undisturbed(command: Str, contents: Contents) -> (CommandResult, Contents) {
  fill_folder("bank", contents)
  (presets(command, "drive 5"), contents_of("bank"))
}

test "wherever the bank is switched, a command runs in just one of the two" with scenarios {
  set_time_limit(240s)
  with_pad(() => {
    // Both banks have a rename, a copy of a preset with a waiting edit, and a crash's leftover.
    banks = [pad, gig_pad].map(sound => {
      fill_folder("bank", [])
      expect (output("save pad", sound), output("save lead", lead)) == ("", "")
      under_old_firmware(["rename pad warm", "copy lead solo", "change lead 'noise 10'"])
      write_file("bank/.pad.preset.ccbb773cf2bcd0f3.saving~", "PRE")
      contents_of("bank")
    })

    command = each(
      "startup",
      "save warm",
      "load warm",
      "change warm 'noise 5'",
      "inherit warm lead",
      "delete lead",
    )
    (at_home, at_gig) = (undisturbed(command, banks[0]), undisturbed(command, banks[1]))
    var has_begun = false
    for operation in 1..Int.max_value() {
      fill_folder("bank", banks[0])
      fill_folder("gig", banks[1])
      io.remove_tree("home")
      (ended, switch) = sim.pause_at_file_operation(
        operation,
        1m,
        () => presets(command, "drive 5"),
        _ => {
          io.rename("bank", "home")
          io.rename("gig", "bank")
        },
      )

      if switch is none { break }

      // Only the earliest switches come before the command has begun.
      (home, gig) = (contents_of("home"), contents_of("bank"))
      has_begun = has_begun or (ended, gig) != at_gig or home != banks[0]
      if has_begun { expect (ended, home) == at_home and gig == banks[1] }
    }

    expect has_begun
  })
}

test "a save that's waiting for its sound stays with the bank that it began with" with scenarios {
  with_pad(() => {
    expect run_command("gig save pad", gig_pad) == CommandResult {}
    file_details.make_symlink("bank", "current")
    running = start_command("current save pad")
    wait(1s)
    io.remove("current")
    file_details.make_symlink("gig", "current")
    running.type_text(lead)
    running.close_input()

    expect running.wait_for_exit(1m) == 0
    expect holdings("pad") == [lead]
    expect without_zeros(run_command("current load pad").stdout) == gig_pad
  })
}
