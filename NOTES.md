# Notes

## Open questions
None.

## Rules that must always hold
1. Every frequency on my sheets, spares and locks too, is a whole number of kilohertz that the device
   can tune to, inside a permitted band by at least my `band_edge`, and clear of every occupied
   channel.
2. No device is too close to a transmitter in range of it, or to a product of nearby transmitters.
3. A frequency that I locked is in the plan, exactly as I locked it.
4. I can move any one device to any spare listed under it, and rules 1 to 3 still hold for everyone.
5. Adding, changing or deleting other unlocked equipment never changes which commentators' devices
   are placed, with the same options and saved plan. One that's left out wouldn't fit even with all
   of that equipment switched off.
6. Every device is either on a sheet or listed as left out. One that's left out has no clear
   frequency, and the conflicts given for it are real.

Those hold for a replanned show too, and so do these. A replan takes the locks, then the
commentators' saved frequencies in the show's order, then the rest likewise. A device is *settled* if
its saved frequency breaks no rule beside the locks and those settled before it.

7. No change is needless. An unlocked device that leaves its saved frequency couldn't be on it with
   everyone else as on the new sheets, and its reason is real. Without `--moves`, replanning an
   unchanged show from its own plan changes nothing.
8. A settled commentator's device never moves. Any other settled device changes only for a
   commentator's, or within my `--moves`.
9. `--save` never replaces a nonempty file that isn't a saved plan, and never leaves part of a file.
10. Without `--moves`, replanning an unchanged show from its own plan, with the same `--spares`, lists
    the same spares in the same order.
11. Saved spares never change which devices are placed, or the frequency that any is told to tune to.
12. A device that stays on its frequency never loses a saved spare, other than that frequency,
    without Changes naming it.
13. Without `--moves`, and with the same commentators on, a replan never switches off more devices
    than it does with `--tries 0`.

And for any run:

14. The same files and options always give the same sheets, however slow the machine.

## Other rules
- A product that works out below zero counts at its size: 2 x 200 - 610 is a signal at 210 MHz.
- Commentators' devices all rank equally, and so do the rest. If only one of two fits, one that's in
  the saved plan beats one that isn't. Otherwise either may win.
- A commentator's device that isn't settled may move to another frequency to let other equipment in.
  It's never swapped for another commentator's, even if that leaves the other equipment out.
- One band has to hold a frequency at least `band_edge` from both of its own ends, so bands that touch
  or overlap aren't joined. A band that's too narrow for its margins permits nothing, and isn't a
  mistake. A lock in a margin is a bad lock.
- When `band_edge` is above 0, every frequency that isn't permitted is called "outside or at the edge
  of the permitted bands", and counts as "out of band".
- Occupied channels apply in every area.
- Microphones and earpieces follow the same rules. The kind is only a label on the sheet.
- A device's frequency and its spares are all at least the transmitter spacing apart. Newly chosen
  spares are spread over its range, and shared with a device in range only when it would otherwise
  get fewer. Then it shares as few as it can. Sharing fewer comes before spreading them out.
- A blocked frequency is listed with just one conflict, the plainest: the bands, then an occupied
  channel, then a transmitter, then mixing. It may have others too.
- The search stops early if those left out are blocked by just a few devices, and the same number
  of tries can't fit one more even with the rest switched off.
- An area with no devices gets no sheet.

### Saving and replanning
- A commentator's device that needs a frequency takes one that disturbs no settled device, where the
  other commentators leave it one. Otherwise other equipment gives way. The search tries first to
  keep on the air as many as it can of those that were on, settled or not, and then to disturb few.
- A commentator never disturbs more devices just to make room for one that wasn't on the air.
- A settled device that gave way is retuned if there's room, ahead of all the other equipment that
  needs a frequency.
- Rule 13 outranks that order: if the tries would switch more devices off in all, the replan is the
  one with `--tries 0`.
- A device that was on the air beats any number of its rank that weren't, except under `--moves`, as
  the owner decided below.
- With `--moves`, the plan is either the one without it, or has all of that one's devices on the air
  and more. The moves go first to bringing back devices that were on the air.
- A commentator's reason for changing never blames other unlocked equipment, as under "Left out".
- A device that stays on its frequency takes its saved spares first, in the saved order, up to
  `--spares`. Any more are newly chosen, and listed after them. One that's retuned or was off gets all
  new ones.
- A saved spare that would now break rule 4 is dropped, and the next takes its place. So is a repeat,
  the device's own frequency, and any spare of a device that's now locked.
- A saved spare is kept even if a neighbor keeps it too, or if dropping it would make room for two.
  New spares, even a commentator's, are chosen around all those that are kept.
- `--save` writes just the spares on the sheets, so a lower `--spares` forgets the rest.
- A saved entry may leave out `spares`. If it's there and isn't a list of frequencies, even if it's
  `null` or the device has left the show, the file is malformed.
- A plan that leaves devices out is saved too. It has one device on each line.
- A file that `--from` would refuse isn't a saved plan, so `--save` won't replace it either, unless
  it's empty. Nor will it replace a file that it can't read.
- `--save` to a folder, or into one that's missing, prints the sheets and exits with 3.

### Decided by the owner
- The products that count are 2A - B, A + B - C and 3A - 2B. Harmonics, plain sums and even orders
  don't.
- A product counts whenever one of the devices involved, source or victim, is in range of all the
  others, since signals can mix in a transmitter as well as in the receiver that suffers.
- A product isn't counted against its own sources, since that would end the reuse of frequencies
  between areas. So with the booth on 500.000 and the tunnel on 500.025, a pitch microphone P that
  hears both is accepted, though P + tunnel - booth is 25 kHz from it.
- Television takes no part in mixing, and a product may land in an occupied channel.
- If the locked frequencies break a rule themselves, the command prints no plan, and names each bad
  lock and its conflict. Leaving one out would plan over a transmitter that may well stay on. That
  holds for a replan too.
- Locks are checked in the file's order, each against the good ones before it. So of two that
  conflict the later is reported, and a conflict with a lock that's already reported isn't.
- A locked device gets no spares.
- One more device matters more than a spare, so in a full band even a commentator may have none.
- The largest possible plan isn't promised. A device with only one frequency may be left out where
  locking it would fit everyone.
- Which commentators are on comes first in a replan. If a commentator's only harmless frequency would
  leave room for another whom the search failed to fit, the settled device gives way instead.
- Two names count as the same if they differ only in case, in spaces at either end, or in how an
  accent was typed. So "tunnel" in a device or in `in_range` means the area "Tunnel", and no two areas
  or two devices may have such names. A sheet spells its area as `areas` does.
- A saved spare is dropped if it's nearer than the transmitter spacing to its device's frequency or to
  a spare kept before it, even if it's safe.
- `--moves` never retunes a settled commentator's device, even if that leaves another commentator off.
- `--moves` keeps on everyone who's on without it, even a new device that keeps out one that was on
  the air.
- The reason for a change is a real conflict with the new plan, but needn't be the one that forced it.
- `--save` without `--from` replaces a saved plan with a fresh one, and gives no warning. Nor does it
  refuse to save fewer spares than the file had.
- `--save` doesn't notice an edit that's made to the saved plan during a replan, and overwrites it.
- An area that's in no `in_range` group, and an occupied channel that's far from every band, are
  accepted without a warning.
