# freqplan

Assigns frequencies to a sports broadcast's wireless microphones and earpieces, clear of television
channels, of each other, and of the false signals that nearby transmitters make together. It prints
a tuning sheet for each area, with spares, and the conflicts behind any device that it left out.

    stet build -o tmp/freqplan
    tmp/freqplan examples/cup-final.json

Part of [what that prints](examples/cup-final.txt):

    == Pitch ==
    Device        Kind         Tune to  Spares
    Referee       microphone   518.500  locked
    Reporter mic  microphone   471.000  533.300  502.475
    Reporter ear  earpiece     554.800  607.200  580.800
    Goal mic      microphone  KEEP OFF
    Only one device in the whole venue may be on a spare at a time.

    == Left out ==
    Goal mic (Pitch) tunes 517.500-519.600 in steps of 300 kHz.
    Every frequency is blocked: 3 by occupied channels, 4 by transmitters, 1 by mixing.
      517.500-518.100  in or beside TV 21 (512.000-518.000)
      518.400-518.700  too close to Referee (518.500)
      519.000-519.300  too close to Stadium host (519.050)
      519.600          2 x Stadium host (519.050) - Referee (518.500) hits this device

| Option | What it does |
|-|-|
| `--spares N` | Lists up to N spares for each device. The default is 2. |
| `--all-conflicts` | Lists a conflict for every blocked frequency, not just the four widest of each cause. |
| `--tries N` | Sets how long to keep rearranging a plan that leaves someone out. The default is 2000. |
| `--save FILE` | Writes the plan and its spares to a file, once the sheets are printed. It won't replace a nonempty file that isn't a saved plan. |
| `--from FILE` | Starts from a saved plan, retunes only what has to move, and keeps the spares that it can. |
| `--moves N` | With `--from`, lets up to N more devices be retuned, if that puts more on the air. The default is 0. |

It exits with 0 if every device is placed, 1 if some are left out, 2 if there's no plan because of a
mistake in the input, locks that break a rule or a file that `--save` won't replace, and 3 if the
sheets or the saved plan couldn't be written.

The same files and options always give the same sheets. After an edit any unlocked device may move,
so once devices are tuned, replan with `--from`.

## Replanning on the day

Save the plan in the morning:

    cp examples/cup-final.json show.json
    tmp/freqplan show.json --save plan.json

Before kickoff, a drone appears. Add `{ "name": "Drone", "from_mhz": 470.5, "to_mhz": 470.5 }` to
`occupied`, and replan:

    tmp/freqplan show.json --from plan.json --save plan.json

This comes before the new sheets. Hand those out too, since a spare that's gained isn't listed here.

    == Changes ==
    Analyst mic (Booth): tune to 471.400. Was 470.500: in or beside Drone (470.500)
    Switch all of these off before tuning any.

If a device stays on its frequency but a saved spare has left its sheet, for whatever reason, a line
at the end of the changes says so. Had the drone been on 501.775:

    Lead mic (Booth): stays on 470.100. Erase from its spares: 501.775

The saved plan lists each placed device, with its spares in the order of its sheet:

    {"devices": [
      {"name": "Lead", "mhz": 500.000, "spares": [520.000, 510.000]}
    ]}

You can edit it, say after someone takes a spare. Names and frequencies are read as in the show, and
`spares` may be left out.

1. Locks come first, then the commentators' saved frequencies in the show's order, then the rest
   likewise. A device is *settled* if its saved frequency breaks no rule beside those kept before it.
2. A settled commentator's device never moves.
3. A commentator's device that needs a frequency takes one that disturbs no settled device, where the
   other commentators leave it one. Otherwise other equipment gives way, and is retuned if there's
   room, else switched off. Keeping devices on the air then comes before making fewer changes.
   [NOTES.md](NOTES.md) has one rare exception, which the owner decided.
4. Everyone else fits around these or is left out. Of two of equal rank, one that was on the air wins.
5. `--moves N` lets up to N more settled devices be retuned, only if that puts more devices on the
   air. Everyone who's on without it stays on, even a new device that keeps out an old one.
6. Spares come last. A device that stays on its frequency takes its saved ones first, in the
   saved order, up to `--spares`. It passes over any that's unsafe in the new plan, or nearer than the
   `transmitter` spacing to its frequency or to one that it has kept. New ones make up the rest.

## Take care

The program won't warn you of these.

- `--save` without `--from` replaces the morning's plan with a fresh one, and lists no changes. Give
  the same `--spares` each time too, since a lower number drops the rest from the file.
- A change's reason is a real conflict, but may not be what forced it. Removing the device that it
  names may not undo the change.
- Don't edit the saved plan while a replan is running. `--save` will overwrite the edit.
- An area that's missing from `in_range` counts as out of everyone's range, and may be given their
  frequencies. An occupied channel that's typed in kHz, or as its number, blocks nothing.

## The show file

Start from [examples/cup-final.json](examples/cup-final.json). `-` in place of a file reads standard
input. Frequencies are in MHz with at most three decimal places, and ranges include both ends.

| Field | What it holds |
|-|-|
| `title` | An optional heading. |
| `bands` | The permitted bands, as your license gives them. Bands that touch or overlap aren't joined. |
| `occupied` | Television channels and other signals to avoid, each with a name. |
| `spacing_khz` | The least distance from a device to a `transmitter` in range, to the edge of an `occupied` channel, and to each product: `third_order` (2A - B), `three_way` (A + B - C) and `fifth_order` (3A - 2B). A product whose limit is 0 is ignored. The optional `band_edge` is the least distance to both ends of a permitted band. With 100, the band 470-608 permits 470.100 to 607.900. Left out or 0, a device may be on the very edge, with half of its signal outside. |
| `areas` | The areas' names, in the order of their sheets. The other fields may write them in any case. |
| `in_range` | Groups of areas that are all in range of each other. Range doesn't carry on from one group to the next, and areas that share no group may be given the same frequencies. |
| `devices` | Each has a `name`, a `kind` (`microphone` or `earpiece`), an `area`, and a `tuning` range whose `step_khz` counts from its low end. It may also have `"commentator": true` and a `locked_mhz`. |

A product counts whenever one of the devices involved, source or victim, is in range of all the rest.
It isn't counted against one of its own sources, and occupied channels take no part in mixing.

## How sure you can be

The rules are stated in src/rules.stet, apart from the program's code. The proofs cover the planning.
Reading your files and options, and printing or saving the right plan, are only tested. "Clear" means
by your own limits, and of the products that count, as described just above.

**Checked on every run, by a check that's proved.** If the search found a plan that broke one of these
rules, the program would stop without printing it. The claims are in src/plan.stet and
src/rule_proofs.stet, and hold for a replan too.

- Every frequency is tunable, inside one permitted band by at least `band_edge`, and clear of the
  occupied channels, of transmitters in range and of the three kinds of product.
- Every locked device is in the plan, on its locked frequency.
- Both still hold after any one device moves to any of its spares.
- However low the limits, no two devices in range share a frequency, and nobody is inside an occupied
  channel. Unless its limit is 0, 2A - B from one area never lands exactly on a device there.
- Every device is either placed once or listed as left out.
- A device that's left out has no clear frequency while the others stay where they are. Each
  frequency that it can tune to has a real conflict, which `--all-conflicts` lists.
- A commentator's device that's left out would still have none if all but the locked and
  commentators' devices were switched off. Retuning other commentators might make room.

A replan is also checked for these. The claims are in src/replan.stet and src/rule_proofs.stet.

- An unlocked device only leaves its saved frequency if that won't work beside the new plan. The
  reason that's given is real.
- A settled commentator's device stays on its saved frequency.
- Other settled devices only change to make way for the commentators' frequencies, apart from at most
  `--moves` of them. That the commentators avoid them where they can is only tested.
- Without `--moves`, a replan of an unchanged show from its own plan has the same devices on the same
  frequencies.

**Proved for every show.**

- Locks are only refused when no plan at all could keep them.
- The commentators' devices are placed first, beside only the locks. Placing the other equipment may
  retune them, but never changes which of them are on.
- Without `--moves`, and with the same commentators on, a replan never switches off more devices than
  it does with `--tries 0`.
- Planning reads no clock or anything else outside your files and options, so a slow machine makes
  the same plan.
- Saved spares never change which devices are placed, or their frequencies.
- In a replan, a device that stays on its frequency lists its saved spares first, in the saved order,
  apart from those that step 6 above leaves out. How new ones are chosen is only tested.
- Its spares to erase are just the saved ones that aren't on its sheet, other than its own frequency.
  That Changes prints them, once each and in order, is only tested.
- Switching devices off leaves the rest clear.
- `--save` only writes after the sheets were printed without an error, and after checking the file
  that it would replace. That this check refuses the right files is only tested.

**Only tested,** mostly against a slow model on generated shows:

- The search ends without a panic, and its proposals and spares pass the check.
- Every lock that breaks a rule alone, or with the good locks before it, is reported with its true
  fault. One that was missed would be stopped by the check.
- Adding, changing or deleting other unlocked equipment, in the show or the saved plan, doesn't change
  which commentators' devices are placed.
- In a replan, a commentator takes a frequency that disturbs nobody where there is one, and a device
  that was on the air beats one of its rank that wasn't.
- A commentator who has to disturb someone retunes more devices rather than switching one off.
- `--moves` retunes at most that many more settled devices than the same replan without it. It either
  adds devices or changes nothing, and switches none off.
- On a crowded show of 90, six replans each take at most ten times as long as the first plan. On a
  roomy show of 100, a few devices that can never all fit at most treble the first plan's time.
- A failed or interrupted save leaves the old file whole.
- A blocked frequency is given just one conflict, the plainest, and a commentator's conflicts and
  reasons never blame other unlocked equipment.
- A device gets as many spares as were asked for, if there's room beside those that it keeps. New ones
  are spread out, and it shares as few nearby as it can without getting fewer. A device that's
  retuned gets only new ones.
- Without `--moves`, a replan of an unchanged show from its own saved file, with the same `--spares`,
  lists the same spares in the same order.
- The files are read correctly, which includes matching names and working out who's in range. A saved
  file reads back as the same plan.
- The sheets, the conflicts, the changes, the saved file and the exit code show the plan that was
  checked. A separate script rechecks the printed sheets of a 200-device show, and of its replans.

**Not promised:** the largest possible plan, even for commentators. On 200 small shows the search
fits as many commentators as an exhaustive one, and as many other devices as fit beside those it
chose. But in a crowded band more `--tries` may fit a few more devices. So may locking any device
that has only one frequency. Nor does a replan promise to switch off or disturb the fewest devices, or
to make the best use of `--moves`. On about 3 in 1,000 small shows where a commentator has to disturb
someone, an exhaustive search keeps more on.

## How long it takes

Nothing is printed until the plan is done. The time grows steeply with how many devices can mix, as
they all can when one area is in range of all the rest.

| Show | First plan | Replan after new TV channels |
|-|-|-|
| 30 devices | under a second | under a second |
| 200 in a row of ten areas, of which 130 fit | about 1 s | about 1 s, or 2 s with `--moves` |
| 90 that all mix, in a band that's nearly full | about 1 s | up to 7 s, or about 10 s with 1 kHz steps |
| 200 that all mix | 10 to 20 s | about as long |
| 300 that all mix | a minute and a half | not measured |

Those are the longest waits that were found with the default options. Many `--spares` or `--tries`
take longer. A few devices that can never all fit add little.
