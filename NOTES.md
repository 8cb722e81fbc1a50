# Notes

## Open questions about the spec
- **What are the real file formats?** The spec gives none, so this program defines an instrument and
  both formats (README.md). It assumes the least of the old firmware: no clock, no spare field for a
  mark of ours, saves that write in place, and routes that may change slots. It does assume that the
  old firmware leaves other files alone, and that the two firmwares never run at once.
- **Who wins when a stale companion is then edited?** For a control, the edit wins, since it came
  last. For a route slot that the interrupted save changed too, the newer sound stays and the edit
  is listed as ambiguous, since it was made to a route that's no longer there.
- **Should deleting a preset under the old firmware delete the rich one?** Here it doesn't, since
  that can't be undone. The companion is made again.
- **What can be loaded when a preset's very first save stops?** Each firmware finds either the whole
  preset or, as before that save, none.

## Rules that must always hold
1. A control or a route that I didn't touch under the old firmware keeps its full precision and its
   hidden settings.
2. A companion left stale by a crash never overrides my newer sound.
3. Wherever a save stops, both firmwares load a whole preset: the one from before, or the new one.
4. An edit that I made under the old firmware is never taken for a crash. It's folded in, or listed
   as an ambiguous route.
5. An ambiguous route stays listed, with both of its versions, until I dismiss it.
6. A file that the saver can't understand is never destroyed.
