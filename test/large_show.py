#!/usr/bin/env python3
"""Plans and replans an overfull show of 200 devices, and checks the printed sheets."""
import itertools
import json
import os
import re
import subprocess

DEVICES, AREAS, STEP = 200, 10, 25
RANGES = [(470, 534), (516, 558), (554, 608), (470, 620)]
TELEVISION = [476, 512, 542, 566, 590]
LOCKS = {1: 530_000, 50: 600_025}


def area(device):
    return device * AREAS // DEVICES


def dial(device):
    low, high = RANGES[device % 4]
    return range(low * 1000, high * 1000 + 1, STEP)


def device_entry(device):
    low, high = RANGES[device % 4]
    return {
        "name": f"Mic{device}",
        "kind": "microphone",
        "area": f"Area{area(device)}",
        "commentator": device % 9 == 0,
        "locked_mhz": LOCKS[device] / 1000 if device in LOCKS else None,
        "tuning": {"from_mhz": low, "to_mhz": high, "step_khz": STEP},
    }


SHOW = {
    "bands": [{"from_mhz": 470, "to_mhz": 608}],
    "occupied": [{"name": "TV", "from_mhz": low, "to_mhz": low + 6} for low in TELEVISION],
    "spacing_khz": {
        "transmitter": 350, "occupied": 250, "third_order": 100, "three_way": 50, "fifth_order": 75,
        "band_edge": 100,
    },
    "areas": [f"Area{index}" for index in range(AREAS)],
    "in_range": [[f"Area{index}", f"Area{index + 1}"] for index in range(AREAS - 1)],
    "devices": [device_entry(device) for device in range(DEVICES)],
}

# The multiples of its sources that make up each kind of signal, and its limit.
SIGNALS = [((1,), 350), ((2, -1), 100), ((3, -2), 75), ((1, 1, -1), 50)]


def check_frequency(plan, device, frequency):
    assert frequency in dial(device) and 470_100 <= frequency <= 607_900
    assert not any(low * 1000 - 250 < frequency < low * 1000 + 6250 for low in TELEVISION)

    plan = {**plan, device: frequency}
    nearby = [other for other in plan if other != device and abs(area(other) - area(device)) <= 2]
    for multiples, limit in SIGNALS:
        weights = multiples + (-1,)  # The last is for the victim.
        for own_weight in set(weights):
            rest = list(weights)
            rest.remove(own_weight)
            for group in groups_that_cancel(plan, nearby, own_weight * frequency, rest, limit):
                areas = [area(member) for member in group + (device,)]
                can_mix = any(all(abs(mixer - other) <= 1 for other in areas) for mixer in areas)
                assert not can_mix, (device, frequency, multiples, group)


def groups_that_cancel(plan, devices, start, weights, limit):
    """Yields each group whose weighted frequencies bring `start` to less than `limit` from 0."""
    last_members = {}
    for device in devices:
        for offset in range(STEP - limit, limit, STEP):
            last_members.setdefault(offset - weights[-1] * plan[device], []).append(device)

    for group in itertools.permutations(devices, len(weights) - 1):
        total = start + sum(weight * plan[member] for weight, member in zip(weights, group))
        yield from (group + (last,) for last in last_members.get(total, []) if last not in group)


def kilohertz(text):
    return [int(number.replace(".", "")) for number in re.findall(r"\d+\.\d{3}", text)]


def checked_run(least_placed, *options):
    """Returns the plan on the sheets, its spares, and the devices that are listed as changing."""
    run = subprocess.run(
        [os.environ["PROGRAM"], "-", "--tries", "300", "--all-conflicts", *options],
        input=json.dumps(SHOW), capture_output=True, text=True,
    )
    assert (run.returncode, run.stderr) == (1, ""), run.stderr
    sheets, explanations = run.stdout.split("== Left out ==\n")

    rows = {}
    for sheet in sheets.split("== Area")[1:]:
        for device, text in re.findall(r"^Mic(\d+) (.*)", sheet, re.M):
            assert sheet.startswith(f"{area(int(device))} ==") and int(device) not in rows
            rows[int(device)] = kilohertz(text)

    plan = {device: frequencies[0] for device, frequencies in rows.items() if frequencies}
    assert len(rows) == DEVICES and len(plan) >= least_placed, len(plan)
    assert all(device in plan for device in range(0, DEVICES, 9))
    assert all(rows[device] == [lock] for device, lock in LOCKS.items())
    assert any(len(frequencies) > 1 for frequencies in rows.values())
    for device, frequencies in rows.items():
        for frequency in frequencies:
            check_frequency(plan, device, frequency)

    left_out = sorted(set(rows) - set(plan))
    for device, explanation in zip(left_out, explanations.split("\n\n"), strict=True):
        assert explanation.startswith(f"Mic{device} ")
        runs = [kilohertz(line.split()[0]) for line in explanation.splitlines()[2:]]
        blocked = [f for ends in runs for f in range(ends[0], ends[-1] + 1, STEP)]
        assert blocked == list(dial(device))

    changes = [int(device) for device in re.findall(r"^Mic(\d+) \(.*\. Was ", sheets, re.M)]
    return plan, {device: rows[device][1:] for device in plan}, changes


morning, morning_spares, _ = checked_run(120, "--save", "plan.json")
assert checked_run(120, "--from", "plan.json") == (morning, morning_spares, [])

# The engineer reverses each list, and puts the device's own frequency and a channel ahead of it.
with open("plan.json") as file:
    edited = json.load(file)
for entry in edited["devices"]:
    entry["spares"] = [entry["mhz"], 545, *reversed(entry["spares"])]
with open("edited.json", "w") as file:
    json.dump(edited, file)
reversed_spares = {device: spares[::-1] for device, spares in morning_spares.items()}
assert reversed_spares != morning_spares
assert checked_run(120, "--from", "edited.json") == (morning, reversed_spares, [])

# A new channel comes on. The devices that it doesn't hit are settled.
TELEVISION.append(470)
SHOW["occupied"].append({"name": "Link", "from_mhz": 470, "to_mhz": 476})
settled = {device for device, frequency in morning.items() if frequency >= 476_250}
assert len(settled) < len(morning)

plain, _, plain_changes = checked_run(100, "--from", "plan.json")
moved, moved_spares, moved_changes = checked_run(
    100, "--from", "plan.json", "--moves=5", "--save", "plan.json"
)
for plan, changes in [(plain, plain_changes), (moved, moved_changes)]:
    assert changes == [each for each in range(DEVICES) if plan.get(each) != morning.get(each)]
    assert not any(device % 9 == 0 for device in settled.intersection(changes))

assert moved == plain or set(plain) < set(moved)
assert len(settled.intersection(moved_changes).difference(plain_changes)) <= 5
with open("plan.json") as file:
    saved = [
        (entry["name"], [round(mhz * 1000) for mhz in [entry["mhz"], *entry["spares"]]])
        for entry in json.load(file)["devices"]
    ]
assert saved == [(f"Mic{each}", [moved[each], *moved_spares[each]]) for each in sorted(moved)]
