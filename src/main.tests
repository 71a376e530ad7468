// These tests run the real main on a simulated machine.
import server/scenarios { CommandResult, run_command, start_command }

const cup_final: Str = embed "../examples/cup-final.json"
const cup_final_sheets: Str = embed "../examples/cup-final.txt"

fn with_tool(scene: fn()) {
  scenarios.run(main, autostart: false, files: [("show.json", cup_final)], scene)
}

test "the example's sheets, from a file or from standard input" with scenarios {
  with_tool(() => {
    expected = CommandResult { exit_code: 1, stdout: cup_final_sheets }
    expect run_command("show.json") == expected
    expect run_command("-", input: cup_final) == expected
  })
}

test "it exits with 0 when every device is placed" with scenarios {
  with_tool(() => {
    run = run_command("-", input: cup_final.replace("519.6", "534"))
    expect run.exit_code == 0 and run.stdout.contains("10 of 10 devices placed")
    expect not run.stdout.contains("KEEP OFF")
  })
}

test "locks that can't be kept are explained, and no sheets are printed" with scenarios {
  with_tool(() => {
    (lock, reason) = each(
      ("518.600", "too close to Referee (518.500)"),
      ("518.100", "in or beside TV 21 (512.000-518.000)"),
      ("470.000", "outside the permitted bands"),
      ("520.010", "it only tunes 470.000-534.000 in steps of 25 kHz"),
    )
    stderr = "freqplan: no plan can keep these locks, so change or remove them:\n"
      + "  Stadium host, locked to {lock}: {reason}\n"
    expect run_command("-", input: cup_final.replace("519.05", lock))
      == CommandResult { exit_code: 2, stderr }
  })
}

test "a missing or invalid file exits with 2" with scenarios {
  with_tool(() => {
    expect run_command("x")
      == CommandResult { exit_code: 2, stderr: "freqplan: \"x\": no such file or folder\n" }
    expect run_command("-", input: `{}`)
      == CommandResult { exit_code: 2, stderr: "freqplan: line 1: \"bands\": is needed\n" }
  })
}

test "lost output exits with 3" with scenarios {
  with_tool(() => {
    process = start_command("show.json")
    process.close_output()
    expect process.wait_for_exit(1m) == 3
  })
}

test "--spares sets how many spares are listed" with scenarios {
  with_tool(() => {
    expect run_command("show.json --spares 1").stdout.contains("microphone  470.100  534.000\n")
    expect run_command("show.json --spares 0").stdout.contains("microphone  470.100  none\n")
    expect run_command("show.json --spares -1").exit_code == 2
  })
}

test "--all-conflicts lists what the summary leaves out" with scenarios {
  slivers = List.filled_by(5, n => "\{ \"from_mhz\": 554.{n}, \"to_mhz\": 554.{n} }").join(", ")
  input = cup_final.replace(
    `{ "from_mhz": 470.1, "to_mhz": 607.9 }`,
    slivers + `, { "from_mhz": 518.5, "to_mhz": 519.05 }`,
  )

  with_tool(() => {
    narrow_gap = "554.325-554.375  outside the permitted bands"
    expect not run_command("-", input: input).stdout.contains(narrow_gap)
    expect run_command("- --all-conflicts", input: input).stdout.contains(narrow_gap)
  })
}
