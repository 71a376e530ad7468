// These tests run the real main on a simulated machine. This file has the first plan of a show, and
// the main_*.tests files have the other topics.
import server/scenarios { CommandResult, run_command, start_command }
import ./sample_files {
  commentator, cup_final, cup_final_sheets, derby, edited, microphone, range, tight_fit,
}

pub fn with_tool(scene: fn()) {
  scenarios.run(main, autostart: false, files: [("show.json", cup_final)], scene)
}

// Runs the command on the show in `input`, and expects just these sheets.
pub fn check_run(options: Str, input: Str, exit_code: u8, sheets: Str) {
  expect run_command("- {options}", input: input)
    == CommandResult { exit_code, stdout: "{sheets}\n" }
}

test "the example's sheets, from a file or from standard input" with scenarios {
  with_tool(() => {
    expected = CommandResult { exit_code: 1, stdout: cup_final_sheets }
    expect run_command("show.json") == expected
    expect run_command("-", input: cup_final) == expected
  })
}

test "it exits with 0 when every device is placed" with scenarios {
  with_tool(() => {
    run = run_command("-", input: edited(cup_final, "519.6", "534"))
    expect run.exit_code == 0 and run.stdout.contains("10 of 10 devices placed")
    expect not run.stdout.contains("KEEP OFF")
  })
}

test "locks that can't be kept are explained, and no sheets are printed" with scenarios {
  with_tool(() => {
    (lock, reason) = each(
      ("518.600", "too close to Referee (518.500)"),
      ("518.100", "in or beside TV 21 (512.000-518.000)"),
      ("470.000", "outside or at the edge of the permitted bands"),
      ("520.010", "it only tunes 470.000-534.000 in steps of 25 kHz"),
    )
    stderr = "freqplan: no plan can keep these locks, so change or remove them:\n"
      + "  Stadium host, locked to {lock}: {reason}\n"
    expect run_command("-", input: edited(cup_final, "519.05", lock))
      == CommandResult { exit_code: 2, stderr }
  })
}

test "a missing or invalid file exits with 2" with scenarios {
  with_tool(() => {
    expect run_command("x")
      == CommandResult { exit_code: 2, stderr: "freqplan: \"x\": no such file or folder\n" }
    expect run_command("-", input: `{}`)
      == CommandResult { exit_code: 2, stderr: "freqplan: line 1: \"bands\": is needed\n" }
  })
}

test "lost output exits with 3" with scenarios {
  with_tool(() => {
    process = start_command("show.json")
    process.close_output()
    expect process.wait_for_exit(1m) == 3
  })
}

test "--all-conflicts lists what the summary leaves out" with scenarios {
  slivers = List.filled_by(5, n => "\{ \"from_mhz\": 554.{n}, \"to_mhz\": 554.{n} }").join(", ")
  without_margin = edited(cup_final, `"band_edge": 100`, `"band_edge": 0`)
  input = edited(
    without_margin,
    `{ "from_mhz": 470, "to_mhz": 608 }`,
    slivers + `, { "from_mhz": 518.5, "to_mhz": 519.05 }`,
  )

  with_tool(() => {
    narrow_gap = "554.325-554.375  outside the permitted bands"
    expect not run_command("-", input: input).stdout.contains(narrow_gap)
    expect run_command("- --all-conflicts", input: input).stdout.contains(narrow_gap)
  })
}

test "--tries sets whether a plan is rearranged" with scenarios {
  with_tool(() => {
    expect run_command("- --tries 0", input: tight_fit()).exit_code == 1
    run = run_command("-", input: tight_fit())
    expect run.exit_code == 0 and run.stdout.contains("== Booth ==")
  })
}

test "a dial and limits as wide as all of radio are planned without a panic" with scenarios {
  (limit, placed) = each((1, 2), (2_999_999_999, 2), (3_000_000_000, 1))
  input = tight_fit("0.001", "3000000", limit)
  with_tool(() => {
    run = run_command("-", input: input)
    expect run.stderr == "" and run.stdout.contains("{placed} of 2 devices placed")
  })
}

test "a guest doesn't change which of two clashing commentators is on" with scenarios {
  bands = [range("470", "608")]
  lead = commentator("Lead", range("500", "500"))
  analyst = commentator("Analyst", range("500.2", "500.2"))
  guest = microphone("Guest", range("499.8", "499.8"))

  alone = """
    Derby
    1 of 2 devices placed. Frequencies are in MHz.

    == Booth ==
    Device   Kind                    Tune to  Spares
    Lead     commentary microphone   500.000  none
    Analyst  commentary microphone  KEEP OFF

    == Left out ==
    Analyst (Booth) tunes 500.200 in steps of 25 kHz.
    Every frequency is blocked: 1 by transmitters.
      500.200  too close to Lead (500.000)
    """

  with_guest = """
    Derby
    1 of 3 devices placed. Frequencies are in MHz.

    == Booth ==
    Device   Kind                    Tune to  Spares
    Lead     commentary microphone   500.000  none
    Analyst  commentary microphone  KEEP OFF
    Guest    microphone             KEEP OFF

    == Left out ==
    Analyst (Booth) tunes 500.200 in steps of 25 kHz.
    Every frequency is blocked: 1 by transmitters.
      500.200  too close to Lead (500.000)

    Guest (Booth) tunes 499.800 in steps of 25 kHz.
    Every frequency is blocked: 1 by transmitters.
      499.800  too close to Lead (500.000)
    """

  with_tool(() => {
    check_run("", derby(bands, [lead, analyst]), 1, alone)
    check_run("", derby(bands, [lead, analyst, guest]), 1, with_guest)
  })
}
