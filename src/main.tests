// These tests run the real main on a simulated machine. This file has the first plan of a show, and
// the main_*.tests files have the other topics.
import server/scenarios { CommandResult, run_command, start_command }
import ./sample_files {
  channel, commentator, cup_final, cup_final_sheets, derby, edited, locked_on_pitch, match_day,
  microphone, on_pitch, range, tight_fit,
}

pub fn with_tool(scene: fn()) {
  scenarios.run(main, autostart: false, files: [("show.json", cup_final)], scene)
}

// Runs the command on the show in `input`, and expects just these sheets.
pub fn check_run(options: Str, input: Str, exit_code: u8, sheets: Str) {
  expect run_command("- {options}", input: input)
    == CommandResult { exit_code, stdout: "{sheets}\n" }
}

test "the example's sheets, from a file or from standard input" with scenarios {
  with_tool(() => {
    expected = CommandResult { exit_code: 1, stdout: cup_final_sheets }
    expect run_command("show.json") == expected
    expect run_command("-", input: cup_final) == expected
  })
}

test "a sheet lists commentators first, and an area with no devices gets none" with scenarios {
  show = `
    {
      "bands": [{ "from_mhz": 470, "to_mhz": 608 }],
      "occupied": [],
      "spacing_khz": {
        "transmitter": 350, "occupied": 250, "third_order": 100, "three_way": 50, "fifth_order": 50,
        "band_edge": 100
      },
      "areas": ["Booth", "Pitch", "Tunnel"],
      "in_range": [["Booth", "Pitch"], ["Pitch", "Tunnel"]],
      "devices": [
        { "name": "Guest ear", "kind": "earpiece", "area": "Booth",
          "tuning": { "from_mhz": 560, "to_mhz": 560, "step_khz": 25 } },
        { "name": "Lead ear", "kind": "earpiece", "area": "Booth", "commentator": true,
          "tuning": { "from_mhz": 500, "to_mhz": 500, "step_khz": 25 } },
        { "name": "Interview", "kind": "microphone", "area": "Tunnel",
          "tuning": { "from_mhz": 500, "to_mhz": 500, "step_khz": 25 } }
      ]
    }
    `
  sheets = """
    Frequency plan
    3 of 3 devices placed. Frequencies are in MHz.

    == Booth ==
    Device     Kind                 Tune to  Spares
    Lead ear   commentary earpiece  500.000  none
    Guest ear  earpiece             560.000  none

    == Tunnel ==
    Device     Kind        Tune to  Spares
    Interview  microphone  500.000  none
    """

  with_tool(() => check_run("", show, 0, sheets))
}

test "it exits with 0 when every device is placed" with scenarios {
  with_tool(() => {
    run = run_command("-", input: edited(cup_final, "519.6", "534"))
    expect run.exit_code == 0 and run.stdout.contains("10 of 10 devices placed")
    expect not run.stdout.contains("KEEP OFF")
  })
}

test "locks that can't be kept are explained, and no sheets are printed" with scenarios {
  with_tool(() => {
    (lock, reason) = each(
      ("518.600", "too close to Referee (518.500)"),
      ("518.100", "in or beside TV 21 (512.000-518.000)"),
      ("470.000", "outside or at the edge of the permitted bands"),
      ("520.010", "it only tunes 470.000-534.000 in steps of 25 kHz"),
    )
    stderr = "freqplan: no plan can keep these locks, so change or remove them:\n"
      + "  Stadium host, locked to {lock}: {reason}\n"
    expect run_command("-", input: edited(cup_final, "519.05", lock))
      == CommandResult { exit_code: 2, stderr }
  })
}

test "a missing or invalid file exits with 2" with scenarios {
  with_tool(() => {
    expect run_command("x")
      == CommandResult { exit_code: 2, stderr: "freqplan: \"x\": no such file or folder\n" }
    expect run_command("-", input: `{}`)
      == CommandResult { exit_code: 2, stderr: "freqplan: line 1: \"bands\": is needed\n" }
  })
}

test "lost output exits with 3" with scenarios {
  with_tool(() => {
    process = start_command("show.json")
    process.close_output()
    expect process.wait_for_exit(1m) == 3
  })
}

test "--all-conflicts lists what the summary leaves out" with scenarios {
  slivers = List.filled_by(5, n => "\{ \"from_mhz\": 554.{n}, \"to_mhz\": 554.{n} }").join(", ")
  without_margin = edited(cup_final, `"band_edge": 100`, `"band_edge": 0`)
  input = edited(
    without_margin,
    `{ "from_mhz": 470, "to_mhz": 608 }`,
    slivers + `, { "from_mhz": 518.5, "to_mhz": 519.05 }`,
  )

  with_tool(() => {
    narrow_gap = "554.325-554.375  outside the permitted bands"
    expect not run_command("-", input: input).stdout.contains(narrow_gap)
    expect run_command("- --all-conflicts", input: input).stdout.contains(narrow_gap)
  })
}

test "only the four widest conflicts of a cause are listed, unless all are asked for"
    with scenarios {
  occupied = [
    channel("Link 1", range("500", "502")),
    channel("Link 2", range("503", "505")),
    channel("Drone", range("506", "507")),
    channel("Link 3", range("508", "510")),
    channel("Link 4", range("511", "513")),
  ]
  show = match_day([microphone("Guest", range("500", "513"), 1000)], occupied, band_edge: 100)
  start = """
    Derby
    0 of 1 device placed. Frequencies are in MHz.

    == Booth ==
    Device  Kind         Tune to  Spares
    Guest   microphone  KEEP OFF

    == Left out ==
    Guest (Booth) tunes 500.000-513.000 in steps of 1000 kHz.
    Every frequency is blocked: 14 by occupied channels.
    """

  widest = """
      500.000-502.000  in or beside Link 1 (500.000-502.000)
      503.000-505.000  in or beside Link 2 (503.000-505.000)
      508.000-510.000  in or beside Link 3 (508.000-510.000)
      511.000-513.000  in or beside Link 4 (511.000-513.000)
      Run with --all-conflicts to see the other 2 frequencies.
    """

  every_one = """
      500.000-502.000  in or beside Link 1 (500.000-502.000)
      503.000-505.000  in or beside Link 2 (503.000-505.000)
      506.000-507.000  in or beside Drone (506.000-507.000)
      508.000-510.000  in or beside Link 3 (508.000-510.000)
      511.000-513.000  in or beside Link 4 (511.000-513.000)
    """

  with_tool(() => {
    check_run("", show, 1, "{start}\n{widest}")
    check_run("--all-conflicts", show, 1, "{start}\n{every_one}")
  })
}

test "each kind of product is spelled out, with the device as its victim or a source"
    with scenarios {
  devices = [
    locked_on_pitch("Host", "500"),
    locked_on_pitch("Referee", "501"),
    locked_on_pitch("Coach", "510"),
    on_pitch("Goal", range("503", "505"), 2000),
    on_pitch("Crowd", range("511", "511")),
  ]
  sheets = """
    Derby
    3 of 5 devices placed. Frequencies are in MHz.

    == Pitch ==
    Device   Kind         Tune to  Spares
    Host     microphone   500.000  locked
    Referee  microphone   501.000  locked
    Coach    microphone   510.000  locked
    Goal     microphone  KEEP OFF
    Crowd    microphone  KEEP OFF

    == Left out ==
    Goal (Pitch) tunes 503.000-505.000 in steps of 2000 kHz.
    Every frequency is blocked: 2 by mixing.
      503.000  3 x Referee (501.000) - 2 x Host (500.000) hits this device
      505.000  2 x this device - Host (500.000) hits Coach (510.000)

    Crowd (Pitch) tunes 511.000 in steps of 25 kHz.
    Every frequency is blocked: 1 by mixing.
      511.000  Coach (510.000) + Referee (501.000) - Host (500.000) hits this device
    """

  with_tool(() => check_run("", match_day(devices, band_edge: 100), 1, sheets))
}

test "--tries sets whether a plan is rearranged" with scenarios {
  with_tool(() => {
    expect run_command("- --tries 0", input: tight_fit()).exit_code == 1
    run = run_command("-", input: tight_fit())
    expect run.exit_code == 0 and run.stdout.contains("== Booth ==")
  })
}

test "a dial and limits as wide as all of radio are planned without a panic" with scenarios {
  (limit, placed) = each((1, 2), (2_999_999_999, 2), (3_000_000_000, 1))
  input = tight_fit("0.001", "3000000", limit)
  with_tool(() => {
    run = run_command("-", input: input)
    expect run.stderr == "" and run.stdout.contains("{placed} of 2 devices placed")
  })
}

test "a guest doesn't change which of two clashing commentators is on" with scenarios {
  bands = [range("470", "608")]
  lead = commentator("Lead", range("500", "500"))
  analyst = commentator("Analyst", range("500.2", "500.2"))
  guest = microphone("Guest", range("499.8", "499.8"))

  alone = """
    Derby
    1 of 2 devices placed. Frequencies are in MHz.

    == Booth ==
    Device   Kind                    Tune to  Spares
    Lead     commentary microphone   500.000  none
    Analyst  commentary microphone  KEEP OFF

    == Left out ==
    Analyst (Booth) tunes 500.200 in steps of 25 kHz.
    Every frequency is blocked: 1 by transmitters.
      500.200  too close to Lead (500.000)
    """

  with_guest = """
    Derby
    1 of 3 devices placed. Frequencies are in MHz.

    == Booth ==
    Device   Kind                    Tune to  Spares
    Lead     commentary microphone   500.000  none
    Analyst  commentary microphone  KEEP OFF
    Guest    microphone             KEEP OFF

    == Left out ==
    Analyst (Booth) tunes 500.200 in steps of 25 kHz.
    Every frequency is blocked: 1 by transmitters.
      500.200  too close to Lead (500.000)

    Guest (Booth) tunes 499.800 in steps of 25 kHz.
    Every frequency is blocked: 1 by transmitters.
      499.800  too close to Lead (500.000)
    """

  with_tool(() => {
    check_run("", derby(bands, [lead, analyst]), 1, alone)
    check_run("", derby(bands, [lead, analyst, guest]), 1, with_guest)
  })
}
