# freqplan

freqplan assigns frequencies to a sports broadcast's wireless microphones and earpieces. It keeps
them clear of television channels, of each other, and of the false signals, or *products*, that
nearby transmitters make together. It places the commentators' devices first, and never changes a
frequency that you've locked. It prints a tuning sheet for each area, with spare frequencies, and
the conflicts behind any device that it left out.

## Making a plan

Build the program, describe the show in a JSON file, and run the program on that file:

```sh
stet build -o tmp/freqplan
cat > tmp/show.json <<'END'
{
  "title": "Derby",
  "bands": [{ "from_mhz": 470, "to_mhz": 608 }],
  "occupied": [{ "name": "TV 21", "from_mhz": 512, "to_mhz": 518 }],
  "spacing_khz": {
    "transmitter": 350, "occupied": 250, "band_edge": 100,
    "third_order": 100, "three_way": 50, "fifth_order": 50
  },
  "areas": ["Booth", "Pitch"],
  "in_range": [["Booth", "Pitch"]],
  "devices": [
    { "name": "Lead", "kind": "microphone", "area": "Booth", "commentator": true,
      "tuning": { "from_mhz": 470, "to_mhz": 534, "step_khz": 25 } },
    { "name": "Reporter", "kind": "earpiece", "area": "Pitch",
      "tuning": { "from_mhz": 554, "to_mhz": 608, "step_khz": 25 } },
    { "name": "Referee", "kind": "microphone", "area": "Pitch", "locked_mhz": 518.5,
      "tuning": { "from_mhz": 470, "to_mhz": 534, "step_khz": 25 } },
    { "name": "Goal", "kind": "microphone", "area": "Pitch",
      "tuning": { "from_mhz": 517.5, "to_mhz": 518.7, "step_khz": 300 } }
  ]
}
END
tmp/freqplan tmp/show.json
```

It prints this, and exits with 1 because there's no room for Goal:

```text
Derby
3 of 4 devices placed. Frequencies are in MHz.

== Booth ==
Device  Kind                   Tune to  Spares
Lead    commentary microphone  470.100  534.000  500.775
Only one device in the whole venue may be on a spare at a time.

== Pitch ==
Device    Kind         Tune to  Spares
Reporter  earpiece     554.000  607.900  587.275
Referee   microphone   518.500  locked
Goal      microphone  KEEP OFF
Only one device in the whole venue may be on a spare at a time.

== Left out ==
Goal (Pitch) tunes 517.500-518.700 in steps of 300 kHz.
Every frequency is blocked: 3 by occupied channels, 2 by transmitters.
  517.500-518.100  in or beside TV 21 (512.000-518.000)
  518.400-518.700  too close to Referee (518.500)
```

[examples/cup-final.json](examples/cup-final.json) is a larger show, and
[examples/cup-final.txt](examples/cup-final.txt) has its sheets.

## The show file

Frequencies are in MHz with at most three decimal places, and ranges include both ends. Give `-` in
place of the file's name to read the show from standard input.

| Field | What it holds |
|-|-|
| `title` | An optional heading. |
| `bands` | The permitted bands, as your license gives them. Bands that touch or overlap aren't joined. |
| `occupied` | Television channels and other signals to avoid, each with a name. |
| `spacing_khz` | The least distance from a device to a `transmitter` in range, to the edge of an `occupied` channel, and to each product: `third_order` (2A - B), `three_way` (A + B - C) and `fifth_order` (3A - 2B). A product whose limit is 0 is ignored. The optional `band_edge` is the least distance to both ends of a permitted band. With 100, the band 470-608 permits 470.100 to 607.900. Left out or 0, a device may be on the very edge, with half of its signal outside. |
| `areas` | The areas' names, in the order of their sheets. The other fields may write them in any case. |
| `in_range` | Groups of areas that are all in range of each other. Range doesn't carry on from one group to the next, and areas that share no group may be given the same frequencies. |
| `devices` | Each has a `name`, a `kind` (`microphone` or `earpiece`), an `area`, and a `tuning` range whose `step_khz` counts from its low end. It may also have `"commentator": true` and a `locked_mhz`. |

Only those three kinds of product count. One counts whenever one of the devices involved, source or
victim, is in range of all the rest. It isn't counted against one of its own sources, and occupied
channels take no part in mixing.

## Options

| Option | What it does |
|-|-|
| `--spares N` | Lists up to N spares for each device. The default is 2. |
| `--all-conflicts` | Lists a conflict for every blocked frequency, not just the four widest of each cause. |
| `--tries N` | Sets how long to keep rearranging a plan that leaves someone out. The default is 2000. |
| `--save FILE` | Writes the plan and its spares to a file, once the sheets are printed. It won't replace a nonempty file that isn't a saved plan. |
| `--from FILE` | Starts from a saved plan, retunes only what has to move, and keeps the spares that it can. |
| `--moves N` | With `--from`, lets up to N more devices be retuned, if that puts more on the air. The default is 0. |

The program exits with 0 if every device is placed, and with 1 if some are left out. It exits with 2
if there's no plan, because of a mistake in the input, locks that break a rule or a file that `--save`
won't replace. It exits with 3 if the sheets or the saved plan couldn't be written.

The same files and options always give the same sheets. After an edit to the show any unlocked device
may move, so once devices are tuned, replan with `--from`.

## Replanning on the day

Save the plan in the morning:

```sh
tmp/freqplan tmp/show.json --save tmp/plan.json
```

The saved plan lists each placed device, with its spares in the order of its sheet. You can edit it,
say after someone takes a spare. Names and frequencies are read as in the show, and `spares` may be
left out.

```json
{"devices": [
  {"name": "Lead", "mhz": 470.100, "spares": [534.000, 500.775]},
  {"name": "Reporter", "mhz": 554.000, "spares": [607.900, 587.275]},
  {"name": "Referee", "mhz": 518.500, "spares": []}
]}
```

Before kickoff, a drone appears. Add `{ "name": "Drone", "from_mhz": 554, "to_mhz": 554 }` to
`occupied`, and replan:

```sh
tmp/freqplan tmp/show.json --from tmp/plan.json --save tmp/plan.json
```

The changes come before the new sheets. Hand the sheets out too, since a spare that's gained isn't
listed as a change.

```text
== Changes ==
Reporter (Pitch): tune to 554.250. Was 554.000: in or beside Drone (554.000)
Switch all of these off before tuning any.
```

If a device stays on its frequency but a saved spare has left its sheet, for whatever reason, a line
at the end of the changes says so. Had the drone been on 534.000, that line would be:

```text
Lead (Booth): stays on 470.100. Erase from its spares: 534.000
```

A replan decides in this order:

1. Locks come first, then the commentators' saved frequencies in the show's order, then the rest
   likewise. A device is *settled* if its saved frequency breaks no rule beside those kept before it.
2. A settled commentator's device never moves, even if that leaves another commentator off.
3. A commentator's device that needs a frequency takes one that disturbs no settled device, where the
   other commentators leave it one. Otherwise other equipment gives way, and is retuned if there's
   room, else switched off. Keeping devices on the air then comes before making fewer changes.
   [NOTES.md](NOTES.md) has the rare exceptions.
4. Everyone else fits around these or is left out. Of two of equal rank, one that was on the air wins.
5. `--moves N` lets up to N more settled devices be retuned, only if that puts more devices on the
   air. Everyone who's on without it stays on, even a new device that keeps out an old one.
6. Spares come last. An unlocked device that stays on its frequency takes its saved ones first, in
   the saved order, up to `--spares`. It passes over any that's unsafe in the new plan, or nearer
   than the `transmitter` spacing to its frequency or to one that it has kept. New ones make up the
   rest. A device that's retuned, or was off, gets only new ones.

## Take care

The program won't warn you of these.

- `--save` without `--from` replaces the morning's plan with a fresh one, and lists no changes. Give
  the same `--spares` each time too, since a lower number drops the rest from the file.
- A change's reason is a real conflict, but may not be what forced it. Removing the device that it
  names may not undo the change.
- Don't edit the saved plan while a replan is running. `--save` will overwrite the edit.
- An area that's missing from `in_range` counts as out of everyone's range, and may be given their
  frequencies. An occupied channel that's typed in kHz, or as its number, blocks nothing.

## How sure you can be

The proofs cover the planning, against rules that src/rules.stet states apart from the program's code.

**A proved check runs on every plan.** If the search broke one of these rules, the program would stop
without printing the plan.

- Every frequency is tunable, inside a permitted band by `band_edge`, and clear by your own limits of
  occupied channels, transmitters in range and the products that count. Every lock is kept. All of
  that still holds after any one device moves to any of its spares.
- Every device is either placed once or left out. One that's left out has a real conflict on each of
  its frequencies while the others stay where they are. A commentator's would still have no room if
  all but the locked and commentators' devices were switched off.
- In a replan, an unlocked device only leaves its saved frequency for a real reason, and a settled
  commentator's never does. Other settled devices change only for a commentator's frequency, apart
  from at most `--moves` of them. Without `--moves`, replanning an unchanged show from its own plan
  changes no frequency.

**These are proved for every show.**

- Locks are only refused when no plan could keep them, and switching devices off leaves the rest clear.
- Once the commentators' devices are placed, placing the rest never changes which of them are on.
- Without `--moves`, and with the same commentators on, a replan never switches off more devices than
  it does with `--tries 0`.
- Saved spares never change who is placed, or where. A device that stays lists first the saved ones
  that step 6 keeps, and its spares to erase are just the saved ones that have left its sheet.
- Planning reads no clock or anything else outside your files and options.
- `--save` only writes after the sheets are printed, and after checking the file that it would replace.

**The rest is only tested,** mostly against a slow model on generated shows. That includes:

- Reading your files and options, working out who's in range, and printing and saving the plan that
  was checked. A separate script rechecks the printed sheets of a 200-device show and its replans.
- That `--save` refuses the right files, and leaves the old one whole if it fails.
- That the search ends and passes the check, and that every bad lock is reported with its true fault.
- That editing other unlocked equipment doesn't change which commentators' devices are placed.
- Who gives way and who wins in steps 3 to 5, and which of several real conflicts is named.
- How many new spares a device gets, how they're chosen, and that an unchanged show keeps them.
- That a replan of a crowded show of 90 takes at most ten times as long as its first plan, and that a
  few devices that can never all fit at most treble the time of a roomy show of 100.

**The best possible plan isn't promised,** even for commentators. The search matches an exhaustive one
on 200 small shows, but in a crowded band more `--tries` may fit a few more devices. So may locking any
device that has only one frequency. A replan may also switch off or disturb more devices than it has
to, or not make the best use of `--moves`. On about 3 in 1,000 small shows where a commentator has to
disturb someone, an exhaustive search keeps more on.

## How long it takes

Nothing is printed until the plan is done. The time grows steeply with how many devices can mix, as
they all can when one area is in range of all the rest.

| Show | First plan | Replan after new TV channels |
|-|-|-|
| 30 devices | under a second | under a second |
| 200 in a row of ten areas, of which 130 fit | about 1 s | about 1 s, or 2 s with `--moves` |
| 90 that all mix, in a band that's nearly full | about 1 s | up to 7 s, or about 10 s with 1 kHz steps |
| 200 that all mix | 10 to 20 s | about as long |
| 300 that all mix | a minute and a half | not measured |

Those are the longest waits that were found with the default options. Many `--spares` or `--tries`
take longer. A few devices that can never all fit add little.
