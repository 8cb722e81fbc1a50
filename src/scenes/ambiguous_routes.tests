// The list of ambiguous routes, and `dismiss`.
import server/scenarios { power_loss, remove_file }
import ./helpers {
  interrupt_save_leaving_stale_companion, listing, output, presets, shown_in, stopping_after,
  under_old_firmware, with_pad,
}
import ./samples { lead, pad, rewired_listing }

// How long a route stays listed

test "an ambiguous route is listed until it's dismissed" with scenarios {
  with_pad(() => {
    under_old_firmware(["change pad 'route 1 lfo shape 2'"])
    expect output("startup").ends_with(rewired_listing("  "))
    expect output("change pad 'noise 5'") == ""
    expect output("save pad", pad) == ""
    expect output("startup") == "pad: in step\n{rewired_listing("  ")}"
    expect output("load pad") == "{pad}\n{rewired_listing("# ")}"

    expect output("dismiss pad") == rewired_listing("dismissing: ")
    expect output("load pad") == pad
  })
}

// Leaves `pad` with one route that a startup has listed, and another that none has seen yet.
fn list_two_routes() {
  under_old_firmware(["change pad 'route 1 lfo shape 2'"])
  expect output("startup").ends_with(rewired_listing("  "))
  under_old_firmware(["change pad 'route 2 pedal volume 5'"])
}

fn two_listings(margin: Str) -> Text {
  """
    {rewired_listing(margin)}
    {margin}route 2 is ambiguous: it has the source and target of a route that the old firmware couldn't see
    {margin}  chosen:    route 2 pedal volume 650
    {margin}  set aside: route 2 none
    """
}

test "the list outlasts a lost companion, and taking a route back" with scenarios {
  with_pad(() => {
    list_two_routes()
    expect output("change pad 'route 1 lfo pitch 301 via=wheel' 'route 2 none'") == ""
    remove_file("bank/pad.pat")
    expect output("startup").ends_with(two_listings("  "))
    expect output("save lead", lead) == ""
    expect output("dismiss lead") == ""
    expect output("load pad") == "{pad}\n{two_listings("# ")}"
  })
}

test "wherever another command stops, each route stays listed, just once" with scenarios {
  with_pad(() => {
    list_two_routes()
    command = each("startup", "save pad", "change pad 'route 1 none'")
    _ = simulate(() => presets(command, lead))

    expect listing("pad") == two_listings("# ").lines().map(line => copy line)
    expect output("startup").ends_with(two_listings("  "))
  })
}

const two_routes = """
  cutoff 9001 curve=exponential slew=40
  resonance 3003 slew=5
  route 1 lfo shape 260
  route 2 pedal volume 650
  route 5 pedal volume 7001
  """

test "wherever a dismiss stops, every route is still listed or none is" with scenarios {
  with_pad(() => {
    list_two_routes()
    ended = simulate(() => presets("dismiss pad"))

    loaded = output("load pad")
    expect loaded == two_routes or loaded == "{two_routes}\n{two_listings("# ")}"
    if ended.exit_code == 0 {
      expect (loaded, ended.stdout) == (two_routes, "{two_listings("dismissing: ")}\n")
    }

    _ = output("startup")
    power_loss()
    expect output("load pad") == loaded
  })
}

test "a dismiss that meets a failing disk has printed any route that it cleared" with scenarios {
  with_pad(() => {
    list_two_routes()
    ended = stopping_after(each(0..=9), "dismiss pad")
    if listing("pad").is_empty() { expect ended.stdout.count("is ambiguous") == 2 }
  })
}

// Routes that an interrupted save moved

test "removing a route that an interrupted save had moved isn't ignored" with scenarios {
  with_pad(() => {
    slot = each(2, 9)
    moved = "route {slot} lfo pitch 301 via=wheel"
    interrupt_save_leaving_stale_companion(moved)
    under_old_firmware(["change pad 'route 1 none'"])
    expect output("startup") == """
      pad: a save was interrupted, and then the old firmware edited the stale companion
        route {slot} is ambiguous: a newer save may have moved it here from a slot that was then edited
          chosen:    {moved}
          set aside: route {slot} none
      """
    expect listing("pad").size == 3
  })
}

test "the lines that are set aside give back a moved route's edit, without doubling it"
    with scenarios {
  with_pad(() => {
    interrupt_save_leaving_stale_companion("route 2 lfo pitch 301")
    under_old_firmware(["change pad 'route 1 lfo pitch 9'"])
    for line in listing("pad") {
      if line.strip_prefix("#   set aside: ") is some(route) {
        expect output("change pad '{route}'") == ""
      }
    }

    expect shown_in(output("load pad")).routes == ["route 1 lfo pitch 1170"]
  })
}

test "wherever a save that moves a route stops, the crash alone lists nothing" with scenarios {
  with_pad(() => {
    moved = "route {each(2, 9)} lfo pitch 301 via=wheel"
    _ = simulate(() => presets("save pad", moved))

    expect not output("startup").contains("edited")
    expect [pad, moved].has(output("load pad"))
  })
}
