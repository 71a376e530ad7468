# Reviews

## 2027-01-08, of ec832af

No unsafe frequency, unsafe spare, panic or lost file was found. There are two lesser bugs.

### What was tried
- About 27,000 generated shows of up to 15 devices. Each was planned, edited, and replanned with and
  without `--moves`, and a separate brute-force script checked the sheets against NOTES.md. Apart from
  bug 2, it found only the owner's exception about a commentator's harmless frequency: 11 times, most
  with `--tries 0`.
- Shows of 40 to 200 devices, roomy and overfull, 1 kHz steps, and huge values for the options.
- `--save` through links, onto the show, a pipe and a missing folder, and with a full or closed
  output. Empty and cut-short plans, the show and the plan swapped, odd numbers, a repeated field, a
  byte-order mark, and names with quotes, accents and emoji.

### Bug 1. Two devices that can never both fit turn seconds into minutes
Input: 100 wideband microphones, and two fixed-frequency ones that are both on 600.000.

    python3 - > show.json <<'END'
    import json
    def mic(name, area, low, high):
        return {"name": name, "kind": "microphone", "area": area,
                "tuning": {"from_mhz": low, "to_mhz": high, "step_khz": 25}}
    print(json.dumps({
        "bands": [{"from_mhz": 470, "to_mhz": 1400}], "occupied": [],
        "spacing_khz": {"transmitter": 350, "occupied": 250, "third_order": 100,
                        "three_way": 50, "fifth_order": 50, "band_edge": 100},
        "areas": [f"A{i}" for i in range(5)], "in_range": [["A0", f"A{i}"] for i in range(1, 5)],
        "devices": [mic(f"D{i}", f"A{i % 5}", 470, 1400) for i in range(100)]
            + [mic("Fixed 1", "A1", 600, 600), mic("Fixed 2", "A1", 600, 600)]}))
    END
    tmp/main show.json

Right answer: 101 of 102 placed, in seconds. No arrangement can fit both. Without the pair the show
takes 1.6 s, and with the pair and `--tries 0` it places 101 in 1.2 s.

What it did: placed 101 after 98 s, and printed nothing until then. With 200 microphones in ten areas
on 470-698, the pair takes the run from 17 s to 69 s. With 200 on 470-3000, it went from 25 s to more
than 280 s, when it was stopped. The times in README.md give no warning of this.

### Bug 2. A spare is shared with a neighbor although there's room not to
Input, with `--spares 3`:

    {"bands": [{"from_mhz": 470, "to_mhz": 608}], "occupied": [],
     "spacing_khz": {"transmitter": 350, "occupied": 250, "third_order": 100, "three_way": 50,
                     "fifth_order": 50},
     "areas": ["Booth"], "in_range": [],
     "devices": [
       {"name": "A", "kind": "microphone", "area": "Booth",
        "tuning": {"from_mhz": 501.5, "to_mhz": 503.5, "step_khz": 25}},
       {"name": "B", "kind": "microphone", "area": "Booth",
        "tuning": {"from_mhz": 500, "to_mhz": 502, "step_khz": 25}}]}

Right answer: three spares for B that A doesn't have, such as 500.350, 500.700 and 501.150, which a
replan accepts if they're typed into the saved plan. NOTES.md and README.md both say that a new spare
is shared with a device in range only when it would otherwise get fewer.

What it did: listed 502.000 for both. Each spare is still safe by itself. This was seen with
`--spares` of 3 and 4, and never with the default of 2.

    A       microphone  501.500  503.500  502.500  502.000
    B       microphone  500.000  501.150  500.575  502.000

### For the owner to decide
README.md or NOTES.md allows each of these, but they could hurt on the day.

1. **A receiver's preset becomes unsafe, and Changes says "None."** Save the plan of
   examples/cup-final.json, add an occupied signal at 501.775, and replan. Lead mic's spare 501.775
   becomes 501.525 on the sheet, with no message. Someone who reads only Changes keeps a preset that's
   on the new signal. Should dropped spares be listed?
2. **A commentator stays off although there's a whole band to spare.** One commentator tunes 470-534
   and is saved on 500.000. A new one tunes only 500.000. The replan leaves the new one out, even with
   `--moves 5`, though a fresh plan places both. Should `--moves` be able to retune a commentator?
3. **Forgetting an option overwrites the morning's plan without a warning.** `--save plan.json`
   without `--from` replaces it with a fresh plan, which retunes devices and lists no changes. And
   after a save with `--spares 4`, a plain `--from plan.json --save plan.json` says "None." and erases
   each device's third and fourth presets from the file. Should either be refused, or warned of?
4. **Fixed-frequency devices are left out where all would fit.** Take bug 1's spacing, the band
   470-608, and 45 commentators that tune all of it, dealt in turn to A0, A1 and A2, with A0 in range
   of the other two. Add six other devices in A0 that tune only 470.1, 470.5, 471.1, 472.4, 474.2 and
   477.15. It places 47 of 51. With those six locked, it places all 51. Only README.md hints at that.
5. **A signal on one lock stops the whole replan.** With an occupied signal at 518.5, the Referee's
   lock in cup-final.json, there are no sheets for anyone until the lock is edited. The message does
   name the lock, and the owner decided this for first plans. Does it stand for a replan too?

## 2027-01-08, second review, of 6f44ae0

Again no unsafe frequency, panic or damaged file was found. There's one more bug, and it's about time.
The code hasn't changed since the first review, so its findings are still open. The numbers here carry
on from it.

### What was tried
- About 2,000 generated shows of 8 to 28 devices, each edited and replanned five times in a row, with
  and without `--moves`. The edits moved devices between areas, changed who's a commentator, locked,
  unlocked and reordered devices, and added signals and ranges. A separate script checked the order of
  ranks, the harmless frequencies, the count of moves, the Changes section, and rules 5 and 10. It
  found only question 8.
- A new commentator in shows of 40 to 72 devices, against the fewest devices that could give way. The
  replan matched that or was one over, wherever the fewest was seven or less. One 100-device show
  retuned four devices where moving the one that they all mixed with would have cleared them.
- Replans of 90 to 200 devices after a new channel or commentator, 72 areas, and a scan of 20,000
  occupied signals.
- Editing the plan during a replan, killing a replan, hard links, `-`, `/dev/stdin` and `/dev/stdout`
  as files, `--save` onto the redirected output, repeated options, and renamed devices.

### Bug 3. A replan takes a minute and a half, where the first plan takes a second
Input: 90 microphones in five areas, of which 30 are commentators', and then two television channels.

    python3 - <<'END'
    import json
    show = {
        "bands": [{"from_mhz": 470, "to_mhz": 608}], "occupied": [],
        "spacing_khz": {"transmitter": 350, "occupied": 250, "third_order": 100,
                        "three_way": 50, "fifth_order": 50, "band_edge": 100},
        "areas": [f"A{i}" for i in range(5)], "in_range": [["A0", f"A{i}"] for i in range(1, 5)],
        "devices": [{"name": f"D{i}", "kind": "microphone", "area": f"A{i % 5}", "commentator": i < 30,
                     "tuning": {"from_mhz": 470, "to_mhz": 608, "step_khz": 25}} for i in range(90)]}
    json.dump(show, open("morning.json", "w"))
    show["occupied"] = [{"name": "TV 14-15", "from_mhz": 470, "to_mhz": 482}]
    json.dump(show, open("later.json", "w"))
    END
    tmp/main morning.json --save plan.json
    tmp/main later.json --from plan.json

Right answer: sheets in seconds, since this is the run just before kickoff. A fresh plan of either
file places all 90 in 1.3 s, and the replan with `--tries 0` places 88 in 1.2 s. README.md's only
figure for a replan is three to five times the first plan, for its overfull show.

What it did: placed 88 after 90 s, about 70 times the first plan, and printed nothing until then. The
wait did cut the changes from 42 to 34. With one channel, 470-476, it took 55 s. With 8 or 20
commentators it took 3 s. Unlike bug 1, this show has no device that can't fit.

### For the owner to decide
README.md or NOTES.md allows each of these, but they could hurt on the day.

6. **One device is switched off rather than two retuned, and `--moves` doesn't undo it.** In one area
   with bug 3's band and spacing, Goal tunes only 500.000 and is saved there. A and B tune 470-608, and
   are saved on 519.800 and 520.200. A new commentator tunes only 500.000 or 520.000. The replan gives
   it 500.000 and switches Goal off, even with `--moves 5`, though retuning A and B keeps all four on.
   So more tries can put fewer on the air: bug 3's show with one channel gets 89 on with `--tries 0`
   (38 changes), but 86 by default (26 changes). Should staying on the air come before fewer changes?
7. **A change can be blamed on the wrong device.** In one area, Host is locked on 505.000, and Reporter
   tunes only 510.000 and is saved there. Add a commentator, Lead, that tunes only 500.000, and a Guest
   that tunes only 510.200. Changes says "Reporter (Pitch): switch off. Was 510.000: too close to Guest
   (510.200)", and "Left out" says the same. That conflict is real, but Guest only got in because
   Reporter had given way to 2 x Host - Lead. An engineer who drops Guest doesn't get Reporter back.
   Should the reason name the conflict that forced the change?
8. **With `--moves`, a new device can keep out one that was on the air.** In one area, Reporter tunes
   500 or 510 and is saved on 500, and Coach tunes 500 or 520 and is saved on 520. A signal appears on
   520, and `--moves 1` keeps both on. Now add a Guest that tunes only 510: Guest goes on and Coach is
   switched off, even with `--moves 5`. Two rules in NOTES.md pull apart here. One says that a device
   that was on the air beats any that weren't, and the other that `--moves` keeps everyone who's on
   without it. The program follows the second. A new device cost an old one its place in about 1% of
   the generated replans with `--moves`, and in none without. Which rule should win?
9. **An edit made during a replan is lost without a warning.** Start `--from plan.json --save
   plan.json` on a show that takes some seconds, and meanwhile change a device's `mhz` in plan.json, as
   README.md suggests after someone takes a spare. The run says "None." and writes the old frequency
   back. Should `--save` refuse a file that has changed since `--from` read it?
10. **Two slips in the show give a plan that looks fine and isn't.** Save the plan of
    examples/cup-final.json, add an area "Touchline" with one microphone on 470-534, forget to add it
    to `in_range`, and replan. It's told to tune to 470.100, which is Lead mic's frequency. And an
    occupied channel typed in kilohertz (476000 to 482000), or as its number (15 to 15), is accepted
    and blocks nothing. Should an area that's in no group, or a channel far from every band, be noted?

## Since these reviews

Bugs 1 to 3 and questions 1 and 6 are fixed. The owner has decided the other questions, and NOTES.md
has the answers.
