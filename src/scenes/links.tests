// Names whose rich file or companion is a symbolic link.
import io
import server/scenarios { CommandResult, write_file }
import ./helpers {
  bytes_of, holdings, interrupt_save_leaving_stale_companion, link, output, presets,
  under_old_firmware, with_pad,
}
import ./samples { coarse_pad, failure, finished, lead, pad }

// Returns what the commands say of `fav` if its files of these kinds are links.
fn refusal_of_fav(kinds: [Text]) -> CommandResult {
  links = kinds.map(kind => "fav.{kind}").join(" and ")
  what = if kinds.size == 1 { "is a symbolic link" } else { "are symbolic links" }
  failure(1, "fav is left as it is, since {links} {what}")
}

// Gives `fav` a pending file, and files with `pad`'s contents, of which one or both are links.
fn link_fav(kinds: [Text], target: Str) {
  write_file("bank/fav.pending-b", "PA")
  for kind in ["preset", "pat"] {
    contents = bytes_of("pad.{kind}")
    write_file(if kinds.has(kind) { "away/pad.{kind}" } else { "bank/fav.{kind}" }, contents)
  }

  for kind in kinds {
    link("fav.{kind}", if target == "away" { "../away/pad.{kind}" } else { "{target}.{kind}" })
  }
}

test "every command refuses a name with a link, wherever that leads, and leaves its files"
    with scenarios {
  set_time_limit(120s)
  with_pad(() => {
    kinds = each<List<Text>>(["preset"], ["pat"], ["preset", "pat"])
    link_fav(kinds, each("pad", "away", "nowhere", "fav"))
    refusal = refusal_of_fav(kinds)
    before = io.list("bank")
    for command in ["save", "load", "earlier", "dismiss", "delete"] {
      expect presets("{command} fav", lead) == refusal
    }

    for command in ["change fav 'noise 1'", "inherit fav pad", "inherit pad fav"] {
      expect presets(command) == refusal
    }

    expect presets("startup") == CommandResult { ..refusal, stdout: "pad: in step\n" }
    expect io.list("bank") == before
  })
}

test "a name with a link is never a new name or the source of one, and holds up no other"
    with scenarios {
  with_pad(() => {
    expect output("save lead", lead) == ""
    under_old_firmware(["copy pad x", "rename lead solo"])
    io.rename("bank/pad.preset", "bank/hidden")
    io.rename("bank/pad.pat", "bank/hidden-too")
    match each("rich", "companion", "new") {
      "rich" => link("pad.preset", "hidden")
      "companion" => {
        io.rename("bank/hidden", "bank/pad.preset")
        link("pad.pat", "hidden-too")
      }
      else => link("pad.pat", "solo.pat")
    }

    expect output("change solo 'noise 5'") == ""
    expect (holdings("solo"), holdings("x")) == (["noise 5\n{lead}"], [coarse_pad])
    expect presets("startup").stdout == "solo: in step\nx: in step\n"
  })
}

test "a stale companion doesn't win through a link, or spoil another preset's copy" with scenarios {
  with_pad(() => {
    under_old_firmware(["copy pad twin"])
    _ = output("startup")
    link("fav.pat", "pad.pat")
    link("fav.preset", "pad.preset")
    interrupt_save_leaving_stale_companion(lead)
    refusal = refusal_of_fav(["preset", "pat"])
    expect presets("load fav") == refusal

    under_old_firmware(["copy twin x"])
    expect presets("startup") == CommandResult {
      ..refusal,
      stdout: """
        pad: {finished}
        twin: in step
        x: copied from twin under the old firmware

        """,
    }

    expect holdings("x") == [pad]
  })
}
