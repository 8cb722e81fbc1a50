# presets

`presets` saves sounds for a synthesizer whose owners switch between its old and its new firmware.
The old firmware understands only simple files, so every sound is kept in two formats. When you come
back to the new firmware, the changes that you made under the old one are carried over, and whatever
you didn't touch keeps all of its detail. A save that a crash cut short isn't taken for a change.

This page uses a few words of its own:
- A **sound** is the values of 16 controls, such as the cutoff, and a set of routes.
- A **route** lets one control move another, as when the LFO bends the pitch. It sits in a numbered
  slot. Its two *ends* are its source and its target, and its *depth* says how far it moves that.
- A **preset** is a sound that's saved under a name, in a folder that's called a **bank**.
- The **rich file**, NAME.preset, has the whole preset, and only the new firmware reads it.
- The **companion**, NAME.pat, is the old firmware's version, which is also called a *patch*. The
  sound is *reduced* to fit it, with coarser values and fewer routes. What it has no place for are
  the *hidden settings*. It's *stale* if a save stopped before bringing it up to date.
- An **edit** is a change that the old firmware made to a companion. It's *waiting* until the saver
  **folds** it in, which means making the same change in the rich file.
- A route is **ambiguous** if an edit to it can be read in more than one way. The saver chooses one
  version, and lists both for you.

## Trying it

Build it on Linux with `stet build`, and put tmp/main on your PATH as `presets`. The examples on
this page run in order, starting in an empty folder.

First save a sound called `pad`, in a bank called `bank`. Then edit it with `old change`, which
stands in for the old firmware, and so takes values from 0 to 127.

    $ printf 'cutoff 9001 slew=40\nresonance 3003\nroute 1 lfo pitch 301 via=wheel\n' | presets bank save pad
    $ presets bank old change pad 'cutoff 100' 'route 1 lfo shape 2'

`startup` is the program's main job, and you run it whenever the new firmware starts. Here it folds
in both edits. The cutoff keeps its slew, which is a hidden setting, and the resonance is still
exact.

    $ presets bank startup
    pad: edited under the old firmware
      cutoff 9001 slew=40 -> cutoff 12900 slew=40
      route 1 lfo pitch 301 via=wheel -> route 1 lfo shape 260
      route 1 is ambiguous: one route is gone and another is new, so it may be the same one rewired
        chosen:    route 1 lfo shape 260
        set aside: route 1 lfo pitch 301 via=wheel
    $ presets bank load pad | grep resonance
    resonance 3003

An ambiguous route stays listed until you dismiss it. If you prefer the version that was set aside,
pass its line to `change`.

    $ presets bank change pad 'route 1 lfo pitch 301 via=wheel'
    $ presets bank dismiss pad
    dismissing: route 1 is ambiguous: one route is gone and another is new, so it may be the same one rewired
    dismissing:   chosen:    route 1 lfo shape 260
    dismissing:   set aside: route 1 lfo pitch 301 via=wheel

## Commands

| `presets BANK …` | What it does |
|-|-|
| `startup` | It finishes interrupted saves, folds in edits, and takes in presets that were made, renamed or copied under the old firmware. |
| `save NAME` | It saves the sound on standard input. |
| `load NAME` | It prints the sound as `startup` would leave it, and changes no file. |
| `earlier NAME [N]` | It prints the Nth newest sound that a fold replaced, as `startup` would leave things, and changes no file. N is 1 to 8, or 1 if it's left out. |
| `change NAME LINE…` | It changes controls or routes. |
| `dismiss NAME` | It prints the preset's ambiguous routes, and stops listing them. |
| `inherit NAME SOURCE` | It gives a copy that you edited under the old firmware the precision and hidden settings of its source. |
| `delete NAME` | It deletes the preset for both firmwares, with its earlier sounds, ambiguous routes and waiting edits. It doesn't ask first, and can't be undone. |
| `old load NAME`, `old change NAME LINE…` | These print or change a companion, as the old firmware would. |
| `old copy FROM TO`, `old rename FROM TO` | These copy or rename only the companion, as the old firmware would, and replace any that TO has. |

The program exits with 1 if a preset isn't there, can't be read, saved or deleted, or has fewer than
N earlier sounds. It exits with 2 for a mistake in what you typed, such as the same name given
twice.

## Writing a sound

A sound has lines of these forms, and `#` starts a comment:

    CONTROL VALUE [curve=CURVE] [slew=MILLISECONDS]
    route SLOT SOURCE TARGET DEPTH [curve=CURVE] [via=CONTROL]
    route SLOT none

The controls are pitch, detune, shape, noise, cutoff, resonance, drive, attack, decay, sustain,
release, lfo, envelope, wheel, pedal and volume. The curves are linear, exponential, logarithmic and
stepped. `via` names a control that scales the route's depth.

| | Rich file | Companion |
|-|-|-|
| Values | 0 to 16383 | 0 to 127 |
| Depths | -8191 to 8191 | -63 to 63 |
| Route slots | 16 | the first 4 |
| Hidden settings | curve, slew, via | none |

Both files are binary and have a checksum. src/patch.stet has the companion's 36-byte layout.

## Getting a sound back

**A companion that's replaced is taken for an edit.** If it's damaged or deleted and the old
firmware makes another, or you save another patch over it there, the files look just as if you had
turned each control that differs and removed each route that's gone. All of that is folded in.

So whenever a fold changes a preset's sound, the whole sound that it had is kept in the rich file.
Each preset keeps its eight newest *earlier sounds*, and your own `save` or `change` neither adds
nor removes one. A second edit gives `pad` two of them, and a pipe brings one back.

    $ presets bank old change pad 'cutoff 20'
    $ presets bank earlier pad | grep cutoff
    cutoff 12900 slew=40
    $ presets bank earlier pad 2 | grep cutoff
    cutoff 9001 slew=40
    $ presets bank earlier pad 2 | presets bank save pad
    $ presets bank load pad | grep cutoff
    cutoff 9001 slew=40

Deleting a companion under the old firmware doesn't delete the preset, and `startup` makes it again.

## Renames and copies

The old firmware renames or copies only the companion. That leaves a *new name*, which is an
undamaged companion with no rich file. The saver *takes it in* by giving it one, according to the
first of these rules that fits. All renames are taken in before any copy.

1. It was **renamed** if, of the presets whose companion is missing, exactly one last gave the old
   firmware a companion equal to this one. That preset moves to the new name with its sound,
   ambiguous routes and earlier sounds, even if that companion was stale. Of several such new names,
   the first in order is the rename.
2. It was **copied** if some presets' sounds, from before or after their waiting edits, reduce to
   this companion, and they're all the same sound. The new name gets that sound, and nothing else.
3. Otherwise it's **imported**, and has only what's in the companion. If different sounds fitted,
   startup names their presets after "could be a copy of".

**These rules go by contents alone,** so an identical patch made by hand is taken for a copy or a
rename. A rich file that can't be read is never matched, and a name that has a rich file is folded
as usual, even if another patch was copied over it.

The source of a copy that you edited is never guessed. Name it with `inherit`, and the differences
are folded into its sound. If that changes the copy's sound, the one that it had is its newest
earlier sound.

    $ presets bank old copy pad bright
    $ presets bank old change bright 'cutoff 100'
    $ presets bank inherit bright pad
    bright: inherited from pad
      cutoff 9001 slew=40 -> cutoff 12900 slew=40

`save`, `change`, `dismiss`, `inherit` and `delete` first take in every new name, silently. If one
can't be taken in, as on a full disk, they leave alone every preset that it may have come from. They
say what holds it up, and exit with 1. The new name can't be changed either, but it can be deleted
unless it's a rename. If the disk fails to read a preset's file, or you aren't permitted to, no new
name is taken in, and any that's waiting holds up every preset. Saving under a name that has no
files is never held up.

If `delete` is given a new name that's taken for a rename, it takes that in and deletes nothing.
It gives the former name, and exits with 1. Run it again to delete that preset. **There's no such
warning once another command has taken the name in,** even a `delete` that was then killed.

## Looking after a bank

**Copy or restore a bank as a whole folder,** since a stale companion looks like an edit without the
other files beside it. The disk's renames have to be atomic through a power cut, as ext4's are and
FAT's aren't.

BANK may be a link. A command opens that folder as it begins, and stays in it even if it's moved or
the link is pointed elsewhere. The `old` commands don't, so don't switch banks during one of those.

A preset's rich file and companion can't be symbolic links, even broken ones. Every command but the
`old` ones names the link, leaves that name's files alone and exits with 1, and `startup` goes on to
the other presets. Such a name is never a new name or the source of one, and holds up no other.

## Limits

- Presets that trade names under the old firmware are taken for edits. Each companion is folded
  into the other's preset, and `earlier` has each sound under its former name.
- A copy of a stale companion is imported coarsely, which `inherit` mends.
- A route that's rewired into an exact copy of another, which is removed, looks just like a move. So
  it gets that one's hidden settings, and isn't listed.
- `earlier pad | save pad` doesn't keep the sound that it replaces.
- `delete` ignores write protection.
- `dismiss` keeps the bank locked while it prints, so piping thousands of routes from it into other
  commands on that bank can hang.

## How it tells a crash from an edit

The files' contents can't tell, since a musician may turn the knobs back to just where a stale
companion has them. Times and inodes don't survive a copy. So a save locks the folder with flock,
and syncs each of these steps before the next:

1. It writes the new companion as a *pending file*, NAME.pending-a or NAME.pending-b. Saves
   alternate between the two.
2. It replaces the rich file, which names that pending file and remembers the companion that's being
   replaced.
3. It renames the pending file over the companion.

The last rename updates the companion and removes the evidence of an unfinished save at once. So
startup always knows which companion the old firmware was given, and only differences from that one
are edits.

A renamed preset moves by one rename of its rich file, once the new name has a pending file if, and
only if, its companion is stale. A delete saves any waiting edits if it can, then removes the
companion and the pending files, and the rich file last. So one that stops leaves the whole preset
or none, and can be run again.

Routes are followed by their ends, so they can change slots. An edit is listed as ambiguous if a
route may have been rewired, could be any of several with the same ends, doubles a route that the
old firmware couldn't see, or conflicts with an interrupted save. If that save may have moved the
edited route to another slot, that slot is listed as well.

## What's proved, and what's only tested

You can rely on these, which are proved for every sound and every edit:
- What you didn't touch under the old firmware keeps its full precision and its hidden settings.
- What you did change there is folded in, or listed as an ambiguous route.
- A fold that changes your sound keeps the one that you had, as the newest of up to eight.
- Wherever a save stops, each firmware loads what it did before or the new preset, and a stale
  companion never overrides the newer sound.
- A delete that finishes leaves nothing of the preset that could come back.

The last two are proved on a model of the disk, and that a real disk acts like the model is only
tested. So are finding out where a new name came from, and reading and printing sounds as text. The
rest of this page says just where each proof stops. `stet prove` checks the proofs, and
`stet test --scripts` runs the tests.

### Proved of folds (src/preset.stet and src/recovery.stet)
- A control or a route slot that the old firmware didn't touch is unchanged, in every bit. A control
  that it turned gets the new value, and keeps its hidden settings.
- Each edit to a route is folded in or listed with both versions, and folding removes nothing from
  that list. A slot never changes if a stale companion showed something else in it.
- A rich preset whose companion is missing or damaged is unchanged. An imported patch becomes a
  sound that reduces to just that patch, and so does a copy.
- If a fold changes the sound, the one that it had becomes the newest earlier sound, in every bit,
  and the others move back one place, as far as the eighth. If the sound is unchanged, so are the
  earlier ones. An import has none.
- `inherit` never changes what the sound reduces to. The new sound is the source's, folded as above.
  The routes that this finds join the list, and the replaced sound is kept as by any other fold.
- Both kinds of file read back as they were written.

### Proved of routes (src/route_proofs.stet)
These go by what the companion shows, so see the limit above on a route that looks like a move.
- A route that the old firmware only moved is kept whole or listed whole.
- A route with a new depth keeps its hidden settings, even in another slot, if no other changed
  route has its ends and no conflict with an interrupted save holds it back.
- Unless it's listed, a route loses its hidden settings only if the old firmware removed it: no
  changed slot has its ends, and no route with new ends has its slot or one of its ends.
- Hidden settings only ever go to a route with the same ends. Unless that's listed, just one route
  could have supplied them, and that one isn't left behind as well.
- If the old firmware edited a route that an interrupted save had moved, its new slot is listed, or
  ends up as the old firmware left that slot. That's for a route whose ends no other has.
- A slot is listed for the reasons above, as that file spells them out, and for no other.

### Proved of crashes (src/crash_proofs.stet)
In this model of the disk, each step is durable before the next. The proofs start from any files,
including those that an earlier crash left.
- Wherever a save stops, each firmware loads what it did before, or the new preset. Once the rich
  file is replaced, the new firmware loads just that sound, however stale the companion is.
- Later edits are measured from the companion that the old firmware was left with, or from a blank
  patch if it was left with none. That holds only if nothing deletes or damages the companion in
  between.
- Wherever a save stops, the earlier sounds are just those from before it, counting the one for an
  edit that was waiting. Only `inherit` adds to them as it saves.
- Wherever a save or a delete stops, a damaged companion is still in place or has been set aside.
- Wherever startup stops in a preset's save, its files give the same preset. Discarding an abandoned
  pending file changes nothing about how the other files are read, even after a later edit.
- Wherever a renamed preset's move stops, either the former name's files and the new companion are
  as they were, or the new name alone has the preset, with its list and its earlier sounds. A move
  that finishes leaves startup nothing to do, and the former name no files.
- Wherever a copy or an import stops, its companion is unchanged, and it's still a new name or has
  the whole sound that it was to get.
- A delete that finishes leaves that name no rich file, companion or pending file, so none of them
  can come back or reach a later preset. Wherever one stops, the preset is gone for both firmwares,
  or its rich file still has all that it had. The companion may be gone, along with any waiting
  edits that weren't saved first.

### Proved of the commands (src/main.stet and the functions that it calls)
- Each opens the bank's folder at most once, and reaches files only through that, never by a path.
  The `old` commands are outside this.
- They change a preset's files only by the model's steps, planned from what they've just read. A
  save, a move or a delete takes its steps in order, stops at the first that fails, and succeeds
  only after the last. The `old` commands and the removal of hidden temporary files are outside
  this.
- Only `delete` deletes a preset, only under the name that it's given, and it succeeds only once
  that's done. It never deletes a preset that it has itself moved to that name.
- A preset is changed or deleted only after a check that no failed read kept the new names from
  being judged, and that no copy which failed was to get its sound, from before or after its waiting
  edits. Finding the new names is only tested. So is that startup leaves those edits waiting if a
  copy needs that.
- A preset moves only to a new name whose companion is the one that it's missing. Taking in a copy
  or an import replaces no rich file, and keeps the companion. That's checked on every call.
- They take a rich file or a companion for missing only if nothing has its name. The new firmware
  uses a preset's files only if neither was a symbolic link when it looked.
- Every save keeps the whole list of ambiguous routes, except in a `dismiss` of that preset, which
  keeps the sound, and has printed the list by then. Apart from new names, startup saves just the
  preset that it recovered, and `load` changes no file.
- Every save stores the earlier sounds just as the fold left them, or as `inherit`'s own fold then
  did. `earlier` changes no file, and picks the Nth of those that it finds, if there are that many.
- No rich file of more than 16 MiB is saved. That's checked on every save.

### Only tested
The tests in src/scenes, which has a file for each subject, run the program on a simulated machine.
They kill it, cut the power and fail the disk during saves, startups, dismissals, moves, inherits
and deletes. They also run generated histories, and commands two at a time. The scripts in test/ use
a real disk, where they kill the built program at each write, sync and rename, switch banks under
it, and give it 5,000 renamed presets. These things are tested, and aren't proved:
- The real file calls do what the model says, which includes noticing a pending file, finding a free
  name for a damaged companion, and the lock.
- An open folder stays the same one, and `save` opens it before it waits for its sound.
- `load` prints the sound that the files hold. `load` and `earlier` find the right preset for a new
  name, or for a name whose companion is missing.
- Each new name gets the first rule that fits, which is compared with a slow model. Taking in new
  names, wherever it stops, changes nothing that `load` or `earlier` prints for any name. `inherit`
  leaves its source alone.
- A new name that fails holds up no other preset than those described above. A link, or a file that
  isn't permitted, holds up just what's described, and is named in the message.
- `delete` accepts and refuses the right presets, outlasts a power cut, saves waiting edits first,
  works on a full disk, and changes nothing that another name loads.
- A renamed preset's former name doesn't come back after a delete. It does come back if the rename
  wasn't recognized, as when the old firmware edited the preset too.
- A damaged file or a later firmware's is recognized as such, and a rich file from the first release
  still loads.
- Startup gets to every preset, and `save` and `change` store what you typed.
- Sounds are read and printed correctly as text, and the reports list the ambiguous routes. Saving
  what `earlier` prints brings that sound back exactly.
- `earlier` takes N from the command line, and gives the right exit codes and messages.
