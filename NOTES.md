# Notes

README.md explains the words that are used here.

## Open questions about the spec
There are none.

## Rules that must always hold
1. A control or a route that I didn't touch under the old firmware keeps its full precision and its
   hidden settings.
2. A companion left stale by a crash never overrides my newer sound, under any name.
3. Wherever a save stops, both firmwares load a whole preset: the one from before, or the new one.
   A first save may leave either of them with none, as it was before.
4. An edit that I made under the old firmware is never taken for a crash. It's folded in, or listed
   as an ambiguous route, unless I delete its preset.
5. An ambiguous route stays listed, with both of its versions, until I dismiss it or delete its
   preset.
6. A file that the saver can't understand is never destroyed.
7. A fold never changes my sound without keeping the one that I had, exactly, until eight later
   folds have changed it too, or I delete the preset. What `earlier` prints is the same before and
   after any `startup`, `save`, `change` or `dismiss`, wherever that stops, so no earlier sound is
   lost or kept twice.
8. Taking in new names never changes what `load` or `earlier` prints for any name. Wherever a
   command stops, a renamed preset loads under exactly one name, with all that it had.
9. The new firmware never changes or deletes the source of a copy that's waiting to be taken in.
10. `inherit` never changes what NAME's sound reduces to.
11. Once `delete` has succeeded, the preset never comes back under either firmware, even after a
    power cut, and a preset that I later save under that name gets nothing from it.
12. A command never changes a bank other than the one that it began with. This doesn't cover the
    `old` commands, which go by paths and follow links. A `save` that begins with no bank uses the
    folder that's there once its sound has arrived, and makes one if there's still none.

## Other rules that a user would notice

### The instrument
- We assume the two formats in README.md. We also assume that the old firmware has no clock and no
  spare field for a mark of ours, saves in place, may move routes between slots, leaves other files
  alone, starts from a blank patch when it has no companion to load, and never runs at the same time
  as the new one.
- A value is reduced by dividing by 128, toward zero. An edited value is multiplied by 129, and an
  edited depth by 130, so that both span the rich range.

### Saving and changing
- A name can't be empty, start with a dot or contain a slash. It has to leave room for ".pending-a",
  so on most disks it has at most 245 bytes. A companion with a longer one is reported, and isn't
  imported.
- `save` replaces the whole sound, and controls that it leaves out are 0. If edits were waiting, the
  sound from before them becomes the newest earlier one, and the edited sound isn't kept.
- A `save` whose sound has a mistake changes nothing, and makes no folder. Input with no settings,
  which is what a failed pipe gives, is a mistake.
- A control's line keeps the hidden settings that it leaves out. A route's line replaces the route.
  A slew is 0 to 65535 ms.

### Folds
- All the edits that are waiting are one fold, whichever command is first to meet them. Something
  that the old firmware changes and then puts back before that counts as untouched. Until then, a
  further edit can also change what `load` lists for an earlier one.
- Only a fold that changes the sound makes an earlier sound. An import, a finished interrupted save,
  a companion that the saver makes again and a fold that only lists a route make none. Two folds
  that replace equal sounds each keep theirs.
- When a stale companion is edited, the edit wins for a control. But if the old firmware sets
  something to just what the interrupted save reduces to, the precise version stays.
- `inherit` is a fold of its own, after any that was waiting. It leaves SOURCE's waiting edits
  waiting. If it's run twice, the ambiguous routes that it finds are listed twice.

### Ambiguous routes
- An ambiguous route plays as the old firmware left it, unless an interrupted save changed that slot
  too. The newer sound stays in such a conflict, which also holds back every route that changed
  slots, and lists those too.
- A route that an interrupted save may have moved out of a slot that was then edited stays as it was
  saved, and is listed in its new slot, even a hidden one. The rich file doesn't say what the hidden
  slots held before, so one that had a route with the same ends all along is listed too.
- A slot whose route has just one new end is listed as rewired, even if that could be read as routes
  moving. It isn't if the route that left it or arrived in it moved with its depth unchanged.
- `dismiss` clears the whole list, even routes that no startup has shown yet, and clears nothing if
  it can't print them. One that fails later may have printed routes that are still listed.

### New names
- Copying a companion and deleting the original is a rename. A rename with an edit is an import,
  beside which the former name comes back.
- Nothing is a rename of a preset whose interrupted save found no companion, since that gave the old
  firmware none. A preset whose companion isn't a file is never matched.
- A renamed preset offers its sound to copies under its new name, and takes that name's place in
  the order.
- A command takes in the new names even if it then fails for a missing preset, or `change` for a
  mistaken line. No later startup reports those names as new.
- If taking in a name stops partway, the next startup may report a discarded or an interrupted save
  for it or its former name, and doesn't say "renamed" or "copied" if that had already taken effect.

### A new name that can't be taken in
- It may have come from any preset whose companion is equal to its own, or was when that preset was
  saved, or whose sound reduces to it, before or after waiting edits. Startup leaves such a preset
  for next time, and reports it, only if folding its edits or making its companion again could
  change what the new name is taken for.
- Saving another preset that reduces to the same companion isn't held up, and makes a copy that's
  waiting ambiguous. It's then imported, and `inherit` gives it its source's sound.
- While a failed or forbidden read keeps the new names from being judged, they can't be loaded, and
  nor can a preset whose companion is missing. Startup leaves edits waiting. The message names the
  file, which can be moved away.

### Files that can't be used
- A rich file "can't be read" when the file is at fault: it's damaged, too large or not a file. It's
  reported, none of that preset's files change, and `delete` refuses it. Move it away, and the
  companion is imported, with no earlier sounds.
- A rich file is too large above 16 MiB, which has room for eight earlier sounds and over 100,000
  listed routes. A command that would save a larger one fails, and leaves the preset as it was.
  `dismiss` makes room.
- A rich file from before there were earlier sounds loads with none. A release from that time
  refuses, and leaves alone, any rich file that this one has saved.
- A damaged companion is kept as NAME.damaged-N when it's made again from the rich preset, or that's
  deleted. With no rich file it isn't a preset: startup reports it and leaves it, as does `delete`.
- A hard link counts as a file of its own.
- Startup goes on past a preset that fails, and then exits with 1. It ignores hidden files, except
  to remove temporary ones that a crash left.

### Deleting
- A preset that was renamed is deleted by its new name. Its copies are presets of their own, and
  stay.
- A `delete` that stops may have removed just the companion, which then counts as deleted under the
  old firmware.
- `delete` needs no room on the disk. If waiting edits can't be saved, for lack of room or of
  permission, it goes ahead, and one that then stops may have deleted only those edits.
