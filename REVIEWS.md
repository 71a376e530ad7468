# Reviews

## 2027-01-08, of ec832af

No unsafe frequency, unsafe spare, panic or lost file was found. There are two lesser bugs.

### What was tried
- About 27,000 generated shows of up to 15 devices. Each was planned, edited, and replanned with and
  without `--moves`, and a separate brute-force script checked the sheets against NOTES.md. Apart from
  bug 2, it found only the owner's exception about a commentator's harmless frequency: 11 times, most
  with `--tries 0`.
- Shows of 40 to 200 devices, roomy and overfull, 1 kHz steps, and huge values for the options.
- `--save` through links, onto the show, a pipe and a missing folder, and with a full or closed
  output. Empty and cut-short plans, the show and the plan swapped, odd numbers, a repeated field, a
  byte-order mark, and names with quotes, accents and emoji.

### Bug 1. Two devices that can never both fit turn seconds into minutes
Input: 100 wideband microphones, and two fixed-frequency ones that are both on 600.000.

    python3 - > show.json <<'END'
    import json
    def mic(name, area, low, high):
        return {"name": name, "kind": "microphone", "area": area,
                "tuning": {"from_mhz": low, "to_mhz": high, "step_khz": 25}}
    print(json.dumps({
        "bands": [{"from_mhz": 470, "to_mhz": 1400}], "occupied": [],
        "spacing_khz": {"transmitter": 350, "occupied": 250, "third_order": 100,
                        "three_way": 50, "fifth_order": 50, "band_edge": 100},
        "areas": [f"A{i}" for i in range(5)], "in_range": [["A0", f"A{i}"] for i in range(1, 5)],
        "devices": [mic(f"D{i}", f"A{i % 5}", 470, 1400) for i in range(100)]
            + [mic("Fixed 1", "A1", 600, 600), mic("Fixed 2", "A1", 600, 600)]}))
    END
    tmp/main show.json

Right answer: 101 of 102 placed, in seconds. No arrangement can fit both. Without the pair the show
takes 1.6 s, and with the pair and `--tries 0` it places 101 in 1.2 s.

What it did: placed 101 after 98 s, and printed nothing until then. With 200 microphones in ten areas
on 470-698, the pair takes the run from 17 s to 69 s. With 200 on 470-3000, it went from 25 s to more
than 280 s, when it was stopped. The times in README.md give no warning of this.

### Bug 2. A spare is shared with a neighbor although there's room not to
Input, with `--spares 3`:

    {"bands": [{"from_mhz": 470, "to_mhz": 608}], "occupied": [],
     "spacing_khz": {"transmitter": 350, "occupied": 250, "third_order": 100, "three_way": 50,
                     "fifth_order": 50},
     "areas": ["Booth"], "in_range": [],
     "devices": [
       {"name": "A", "kind": "microphone", "area": "Booth",
        "tuning": {"from_mhz": 501.5, "to_mhz": 503.5, "step_khz": 25}},
       {"name": "B", "kind": "microphone", "area": "Booth",
        "tuning": {"from_mhz": 500, "to_mhz": 502, "step_khz": 25}}]}

Right answer: three spares for B that A doesn't have, such as 500.350, 500.700 and 501.150, which a
replan accepts if they're typed into the saved plan. NOTES.md and README.md both say that a new spare
is shared with a device in range only when it would otherwise get fewer.

What it did: listed 502.000 for both. Each spare is still safe by itself. This was seen with
`--spares` of 3 and 4, and never with the default of 2.

    A       microphone  501.500  503.500  502.500  502.000
    B       microphone  500.000  501.150  500.575  502.000

### For the owner to decide
README.md or NOTES.md allows each of these, but they could hurt on the day.

1. **A receiver's preset becomes unsafe, and Changes says "None."** Save the plan of
   examples/cup-final.json, add an occupied signal at 501.775, and replan. Lead mic's spare 501.775
   becomes 501.525 on the sheet, with no message. Someone who reads only Changes keeps a preset that's
   on the new signal. Should dropped spares be listed?
2. **A commentator stays off although there's a whole band to spare.** One commentator tunes 470-534
   and is saved on 500.000. A new one tunes only 500.000. The replan leaves the new one out, even with
   `--moves 5`, though a fresh plan places both. Should `--moves` be able to retune a commentator?
3. **Forgetting an option overwrites the morning's plan without a warning.** `--save plan.json`
   without `--from` replaces it with a fresh plan, which retunes devices and lists no changes. And
   after a save with `--spares 4`, a plain `--from plan.json --save plan.json` says "None." and erases
   each device's third and fourth presets from the file. Should either be refused, or warned of?
4. **Fixed-frequency devices are left out where all would fit.** Take bug 1's spacing, the band
   470-608, and 45 commentators that tune all of it, dealt in turn to A0, A1 and A2, with A0 in range
   of the other two. Add six other devices in A0 that tune only 470.1, 470.5, 471.1, 472.4, 474.2 and
   477.15. It places 47 of 51. With those six locked, it places all 51. Only README.md hints at that.
5. **A signal on one lock stops the whole replan.** With an occupied signal at 518.5, the Referee's
   lock in cup-final.json, there are no sheets for anyone until the lock is edited. The message does
   name the lock, and the owner decided this for first plans. Does it stand for a replan too?
