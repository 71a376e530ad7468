# Notes

## Open questions
- **Should a product count against one of its own sources?** It doesn't. That matters where an area
  hears two others that reuse a frequency: with the booth on 500.000 and the tunnel on 500.025, a
  pitch microphone P has P + tunnel - booth 25 kHz away, wherever it's tuned. The example's plan has
  such a pair on 470.100. Counting it would stop that reuse, and fit fewer devices.
- **Do the permitted bands limit the whole signal, or its center?** Its center, as the file gives no
  width. The search favors the ends of a range, so a band of 470-608 gets devices on 470.000 and
  spares on 608.000, with half of the signal outside. A margin in `spacing_khz` would prevent that.
- **Should television take part in mixing?** It doesn't, and a product may land in an occupied
  channel: devices on 511 and 507 are accepted beside TV on 512-518, though they make 515.
- **What if the locked frequencies break a rule themselves?** No plan can both keep them and be
  clear, and leaving one out would plan over a transmitter that may well stay on. So the command
  prints no plan, and names each bad lock and its conflict.
- **Which transmitters are near enough to mix?** Signals can mix in the receiver that suffers, or in
  one of the transmitters. So a product counts whenever one of the devices involved, source or
  victim, is in range of all the others. That's stricter than counting only what the victim hears.
- **Which products count?** The spec gives 2A - B as an example. A + B - C and 3A - 2B count too, as
  is usual in this trade. Harmonics, plain sums and even orders don't.
- **Should a locked device have spares?** Locked frequencies never change, so it gets none.
- **Which matters more, one more device or a spare?** Devices come first, so in a full band even a
  commentator may have no spare.
- **Is "tunnel" the area "Tunnel"?** Yes. Two areas can't differ only in case, so it can mean no other.

## Rules that must always hold
1. Every frequency on my sheet is a whole number of kilohertz that the device can tune to, inside a
   permitted band and clear of every occupied channel.
2. No device is too close to a transmitter in range of it, or to a product of nearby transmitters.
3. A frequency that I locked is in the plan, exactly as I locked it.
4. I can move any one device to any spare listed under it, and rules 1 to 3 still hold for everyone.
5. Adding, changing or deleting other unlocked equipment never changes which commentators' devices
   are placed, with the same options. One that's left out wouldn't fit even with all of that
   equipment switched off.
6. Every device is either on a sheet or listed as left out. One that's left out has no clear
   frequency, and the conflicts given for it are real.

## Other rules
- A product that works out below zero counts at its size: 2 x 200 - 610 is a signal at 210 MHz.
- Commentators' devices all rank equally, and so do the rest. If only one of two fits, either may win.
- A commentator's device may move to another frequency to let other equipment in. It's never swapped
  for another commentator's, even if that leaves the other equipment out.
- Occupied channels apply in every area.
- Microphones and earpieces follow the same rules. The kind is only a label on the sheet.
- A device's frequency and its spares are all at least the transmitter spacing apart, and are spread
  over its range. Devices in range of each other share a spare only when one of them would otherwise
  get fewer.
- Locks are checked in the file's order, each against the good ones before it. So of two that
  conflict the later is reported, and a conflict with a lock that's already reported isn't.
- A blocked frequency is listed with just one conflict, the plainest: the bands, then an occupied
  channel, then a transmitter, then mixing. It may have others too.
- An area with no devices gets no sheet.
- Two names count as the same if they differ only in case, in spaces at either end, or in how an
  accent was typed. So "tunnel" in a device or in `in_range` means the area "Tunnel", and no two areas
  or two devices may have such names. A sheet spells its area as `areas` does.
