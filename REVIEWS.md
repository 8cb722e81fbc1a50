# Reviews

## 2027-01-08, at a603999

Tried on the built program:
- 2,700 random histories over four names, with old edits, copies, renames, and torn or deleted
  companions. Their 38,000 commands mostly ran with a kill or a failing system call injected. `load`
  and `earlier` of every name were compared before and after each. No delete left half a preset,
  changed another or was undone. In 36 histories a command changed what another name loads, each
  time after a disk error had kept a new name from being taken in (question 1).
- Odd names (dashes, newlines, Latin-1, 245 to 248 bytes), links and hard links, banks inside a
  bank, files that resemble the saver's, a full disk, and the program piped into itself.
- Two deletes, a change and a startup at once, 150 times. Deleting the source of 5,000 waiting
  copies, which took 2.4 s.

Real power cuts, files that aren't permitted, and disks that ignore case weren't tried.

### One bug: through a link, a stale companion overrides the newer sound

It takes a preset whose files are links to another's, and a save of that other one which stops.

    echo 'cutoff 9001 slew=40' | presets bank save pad
    presets bank old copy pad lead; presets bank startup
    ln -s pad.pat bank/fav.pat; ln -s pad.preset bank/fav.preset
    strace -f -o /dev/null -e 'inject=/^rename:signal=KILL:when=2' \
      presets bank change pad 'cutoff 2001' 'route 1 lfo pitch 301 via=wheel'
    presets bank load fav

**Right:** `cutoff 2001 slew=40` and route 1, as `load pad` prints, and as `load fav` does after
`startup`. NOTES.md says that such a link can be loaded, SPEC.md that a stale companion never
overrides a newer sound, and README.md that `load` prints the sound as `startup` would leave it.

**It did:** print `cutoff 9030 slew=40` and no route, a sound that nobody saved, with no warning and
exit code 0. `earlier fav` prints the newer sound, though the old firmware edited nothing.

`fav` comes right once `pad`'s save is finished, but another preset can be harmed for good. Go on
with `old copy lead x` and `startup`. That should print `x: copied from lead`, as it does without
the links. It prints `x: made under the old firmware` and `could be a copy of: fav, lead`, and `x`
is saved with `cutoff 9030` and no slew.

### For the owner to decide

Each of these was seen, and follows README.md or NOTES.md, but could hurt a user.

1. **Should a change wait for a copy that couldn't be taken in, as `delete` does?** Run
   `old copy pad keep`, then `change pad 'cutoff 2001'` with only its first write failing. It exits
   with 0 and says nothing. `keep` is then imported without its precision, hidden settings or
   route 9, and `pad` has no earlier sound to get the former cutoff from.
2. **Should `delete` say, or refuse, when it takes NAME for a rename?** Copy `pad` to `pad2`, and
   give `pad2` a route 10. Under the old firmware the two look alike, so delete pad2.pat there, and
   `old copy pad tmp`. `delete tmp` prints only `tmp: deleted`, but `pad2` is gone for good, though
   deleting a companion isn't meant to delete a preset.
3. **Should a preset that was both edited and renamed stay deleted?** After `old change pad 'noise 4'`,
   `old rename pad warm` and `delete warm`, `startup` brings `pad` back.
4. **Should `delete` clear away what makes every `startup` exit with 1?** It refuses a torn copy (an
   empty x.pat with no rich file), a companion with a 248-byte name, and `fav` above once `pad` has
   been deleted. Each has to be removed by hand.
5. **Should bringing back an earlier sound keep the one that it replaces?** After
   `earlier pad | save pad`, nothing holds the sound that was edited under the old firmware.
