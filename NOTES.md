# Notes

## Open questions about the spec
- Does rule 14 cover the `old` commands? They're to stay as they are, so I took it that it doesn't.
  They go by paths and follow links, and one that runs as banks are switched can change the other.
- Which bank does a `save` begin with if there's none yet? It makes one only once its sound has
  arrived, so that a mistake leaves no folder. If one has appeared by then, as from another first
  save, it saves there.

## Rules that must always hold
1. A control or a route that I didn't touch under the old firmware keeps its full precision and its
   hidden settings.
2. A companion left stale by a crash never overrides my newer sound, under any name.
3. Wherever a save stops, both firmwares load a whole preset: the one from before, or the new one.
4. An edit that I made under the old firmware is never taken for a crash. It's folded in, or listed
   as an ambiguous route, unless I delete its preset.
5. An ambiguous route stays listed, with both of its versions, until I dismiss it or delete its
   preset.
6. A file that the saver can't understand is never destroyed.
7. A fold never changes my sound without keeping the one that I had, exactly, until eight later
   folds have changed it too, or I delete the preset.
8. What `earlier` prints is the same before and after any `startup`, `save`, `change` or `dismiss`,
   wherever that stops. No earlier sound is lost or kept twice.
9. Wherever a command stops, a renamed preset loads under exactly one name, with all that it had.
10. Taking in new names never changes what `load` or `earlier` prints for any name, wherever it
    stops.
11. `inherit` never changes what NAME's sound reduces to.
12. Once `delete` has succeeded, the preset never comes back under either firmware, even after a
    power cut.
13. A preset that I later save under that name gets nothing from the deleted one.
14. A command never changes a bank other than the one that it began with.
15. The new firmware never changes or deletes the source of a copy that's waiting to be taken in.

## Other rules that a user would notice
- The two formats (README.md) are what we assume of the instrument. So is an old firmware that has
  no clock and no spare field for a mark of ours, saves in place, may move routes between slots,
  leaves other files alone, and never runs at the same time as the new one.
- We also assume that it starts from a blank patch when it has no companion to load. So if a stopped
  save left it none, only what it then sets to something else is an edit.
- A first save that stops may leave either firmware with no preset.
- When a stale companion is edited, the edit wins for a control. For a route slot that the
  interrupted save changed too, the newer sound stays and the edit is listed as ambiguous.
- A route that's rewired into an exact copy of a removed one is taken for a move, so it gets that
  one's hidden settings, and isn't listed.
- Deleting a companion never deletes the rich preset, and the companion is made again.
- A whole companion with no rich file is a new name. It's a rename if exactly one preset whose
  companion is missing last gave the old firmware an equal one. Otherwise it's a copy if some
  presets' sounds, from before or after their waiting edits, reduce to it and are all the same.
  Otherwise it's imported.
- So copying a companion and deleting the original is a rename, and a rename with an edit is an
  import, beside which the former name comes back.
- A preset whose interrupted save found no companion gave the old firmware none, so nothing is a
  rename of it. A preset whose companion isn't a file isn't matched either.
- A renamed preset offers its sound to copies under its new name, and takes that name's place in
  the order.
- If taking in a name stops partway, the next startup may report a discarded or an interrupted save
  for it or its former name, and doesn't say "renamed" or "copied" if that had already taken effect.
- `save`, `change`, `dismiss`, `inherit` and `delete` take in every new name first, even if they then
  fail for a missing preset, or `change` for a mistaken line. No later startup reports those names as
  new. A `save` whose sound has a mistake changes nothing.
- A new name that can't be taken in may have come from any preset whose companion is equal to its
  own, or was when that preset was saved, or whose sound reduces to it, before or after waiting
  edits. Startup reports such a preset, and leaves it for next time, if folding its edits or making
  its companion again could change what the new name is taken for.
- Saving another preset that reduces to the same companion isn't held up, and makes a copy that's
  waiting ambiguous. It's then imported, and `inherit` gives it its source's sound.
- A rich file "can't be read" when the file is at fault: it's damaged, too large or not a file. A
  read that the disk fails, or that isn't permitted, may work next time. So while there may be new
  names and such a read of any rich file or companion fails, none is taken in. Those names, and
  presets whose companion is missing, can't be loaded. No preset can be changed or deleted, and
  startup leaves edits waiting. The message names the file, which can be moved away.
- `inherit` is a fold of its own, after any that was waiting. It leaves SOURCE's waiting edits
  waiting. If it's run twice, the ambiguous routes that it finds are listed twice.
- Only a fold that changes the sound makes an earlier sound, whichever command is first to meet the
  edits. An import, a finished interrupted save, a companion that the saver makes again and a fold
  that only lists a route make none.
- All the edits that are waiting are one fold. Two folds that replace equal sounds each keep theirs.
- A value is reduced by dividing by 128, toward zero. An edited value is multiplied by 129, and an
  edited depth by 130, so that both span the rich range.
- Something that the old firmware changes and then puts back, with no startup or save in between,
  counts as untouched. Until then, a further edit can also change what `load` lists for that edit.
- If the old firmware sets something to just what an interrupted save reduces to, the precise
  version stays.
- A slot whose route has just one new end is listed as rewired, even if that could be read as routes
  moving. It isn't if the route that left it or arrived in it moved with its depth unchanged.
- An ambiguous route plays as the old firmware left it, unless it conflicts with an interrupted save.
  One conflict also holds back every route that changed slots, and lists those too.
- A route that an interrupted save may have moved out of a slot that was then edited stays as it was
  saved, and is listed in its new slot, even a hidden one. The rich file doesn't say what the hidden
  slots held before, so one that had a route with the same ends all along is listed too.
- `dismiss` clears the whole list, even routes that no startup has shown yet. It prints them
  first, with the bank locked, and clears nothing if it can't. One that fails later may have printed
  routes that are still listed.
- `save` replaces the whole sound, even edits that no startup has folded in yet. The sound from
  before those edits is then the newest earlier one, and the edited sound isn't kept. Controls that
  it leaves out are 0. It refuses input with no settings, which is what a failed pipe gives.
- A control's line keeps the hidden settings that it leaves out. A route's line replaces the route.
- A slew is 0 to 65535 ms.
- A damaged companion is kept as NAME.damaged-N, and made again from the rich preset. With no rich
  preset, startup reports it and leaves it.
- A rich file that can't be read is reported, and none of that preset's files change. Move it away,
  and the companion is imported, with no earlier sounds.
- A rich file from before there were earlier sounds loads with none. A release from that time
  refuses, and leaves alone, any rich file that this one has saved.
- A rich file of more than 16 MiB can't be read. That has room for eight earlier sounds and over
  100,000 listed routes. A command that would save a larger one fails, and leaves the preset as it
  was. `dismiss` makes room.
- Startup goes on past a preset that fails, and then exits with 1.
- A name can't be empty, start with a dot or contain a slash. Startup ignores hidden files, except to
  remove temporary ones that a crash left.
- A name has to leave room for ".pending-a", so on most disks it has at most 245 bytes. A companion
  with a longer one is reported, and isn't imported.
- Only symbolic links are refused. A hard link counts as a file of its own.
- `delete` refuses a preset whose rich file can't be read, and keeps a damaged companion as
  NAME.damaged-N. A damaged companion with no rich file isn't a preset, and is left as it is.
- A preset that was renamed is deleted by its new name. Its copies are presets of their own, and stay.
- A `delete` that stops leaves the preset gone, or with all that it had but perhaps its companion,
  which then counts as deleted under the old firmware. Running it again finishes the job.
- `delete` needs no room on the disk. If waiting edits can't be saved, for lack of room or of
  permission, it goes ahead, and one that then stops may have deleted only those edits.
