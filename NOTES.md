# Notes

## Rules that must always hold
1. Every frequency on my sheets, spares and locks too, is a whole number of kilohertz that the device
   can tune to, inside a permitted band by at least my `band_edge`, and clear of every occupied
   channel.
2. No device is too close to a transmitter in range of it, or to a product of nearby transmitters.
3. A frequency that I locked is in the plan, exactly as I locked it.
4. I can move any one device to any spare listed under it, and rules 1 to 3 still hold for everyone.
5. Adding, changing or deleting other unlocked equipment never changes which commentators' devices
   are placed, with the same options and saved plan. One that's left out wouldn't fit even with all
   of that equipment switched off.
6. Every device is either on a sheet or listed as left out. One that's left out has no clear
   frequency, and the conflicts given for it are real.

Those hold for a replanned show too, and so do these. A replan takes the locks, then the
commentators' saved frequencies in the show's order, then the rest likewise. A device is *settled* if
its saved frequency breaks no rule beside the locks and those settled before it.

7. No change is needless. An unlocked device that leaves its saved frequency couldn't be on it with
   everyone else as on the new sheets, and its reason is real. Without `--moves`, replanning an
   unchanged show from its own plan changes nothing.
8. A settled commentator's device never moves. Any other settled device changes only for a
   commentator's, or within my `--moves`.
9. `--save` never replaces a nonempty file that isn't a saved plan, and never leaves part of a file.
10. Without `--moves`, replanning an unchanged show from its own plan, with the same `--spares`, lists
    the same spares in the same order.
11. Saved spares never change which devices are placed, or the frequency that any is told to tune to.
12. A device that stays on its frequency never loses a saved spare, other than that frequency,
    without Changes naming it.
13. Without `--moves`, and with the same commentators on, a replan never switches off more devices
    than it does with `--tries 0`.

And for any run:

14. The same files and options always give the same sheets, however slow the machine.

## Other rules
These are the ones that neither SPEC.md nor README.md gives.

### The show
- Two names count as the same if they differ only in case, in spaces at either end, or in how an
  accent was typed. No two areas or two devices may have such names.
- A band that's too narrow for its margins permits nothing, and isn't a mistake.
- Occupied channels apply in every area, and a product may land in one.
- A product that works out below zero counts at its size: 2 x 200 - 610 is a signal at 210 MHz.
- Microphones and earpieces follow the same rules. The kind is only a label on the sheet.
- Each bad lock is named with its conflict, and that includes a lock in a band's margin. Locks are
  checked in the file's order, each against the good ones before it. So of two that conflict the later
  is reported, and a conflict with a lock that's already reported isn't.

### Who is placed
- Commentators' devices all rank equally, and so do the rest. Without `--moves`, one that was on the
  air beats any number of its rank that weren't. Between two that are otherwise equal, either may win.
- A commentator's device that isn't settled may move to another frequency to let other equipment in.
  It's never swapped for another commentator's, even if that leaves the other equipment out.
- The search stops early if those left out are blocked by just a few devices, and the same number
  of tries can't fit one more even with the rest switched off.

### Who gives way in a replan
- When a commentator has to disturb someone, the devices that it tries to keep on are all those that
  were on the air, settled or not. It never disturbs more just to make room for one that wasn't.
- Which commentators are on is decided first. So if a commentator's only harmless frequency would
  leave room for another whom the search failed to fit, the settled device gives way instead.
- A settled device that gave way is retuned ahead of all the other equipment that needs a frequency.
- Rule 13 outranks that order: if the tries would switch more devices off in all, the replan is the
  one with `--tries 0`.
- `--moves` are spent first on bringing back devices that were on the air.

### Spares
- A locked device gets no spares, even if it had saved ones.
- One more device matters more than a spare, so in a full band even a commentator may have none.
- A device's frequency and its spares are all at least the transmitter spacing apart.
- New spares are spread over a device's range, and shared with a device in range only when it would
  otherwise get fewer. Then it shares as few as it can, which comes before spreading them out.
- A saved spare is kept even if a neighbor keeps it too, or if dropping it would make room for two.
  New spares, even a commentator's, are chosen around all those that are kept.

### The sheets
- A sheet spells its area as `areas` does, and lists commentators' devices first. An area with no
  devices gets no sheet.
- A blocked frequency is listed with just one conflict, the plainest: the bands, then an occupied
  channel, then a transmitter, then mixing. It may have others too.
- A commentator's conflicts, and its reason for changing, never blame other unlocked equipment.
- When `band_edge` is above 0, every frequency that isn't permitted is called "outside or at the edge
  of the permitted bands", and counts as "out of band".

### The saved plan
- A plan that leaves devices out is saved too.
- If an entry has `spares` that isn't a list of frequencies, even if it's `null` or the device has left
  the show, the file is malformed.
- A file that `--from` would refuse isn't a saved plan, for rule 9. Nor will `--save` replace a file
  that it can't read.
- `--save` to a folder, or into one that's missing, prints the sheets and exits with 3.
