// The command with --from and --moves. What becomes of saved spares is in main_spares.tests.
import server/scenarios { CommandResult, read_file, run_command, write_file }
import ./main { check_run, with_tool }
import ./sample_files {
  channel, commentator, cup_final, cup_final_plan, cup_final_with_bad_lock, drone, edited, entry,
  locked_on_pitch, match_day, microphone, old_plan, on_pitch, plan_file, range, with_occupied,
}

// The referee's new lock makes a product that lands on the coach, who can only go where the runner
// is.
fn with_new_lock() -> Text {
  match_day([
    on_pitch("Reporter", range("500", "500")),
    on_pitch("Coach", range("502", "507"), 5000),
    on_pitch("Runner", range("507", "530"), 23_000),
    locked_on_pitch("Referee", "501"),
  ])
}

const before_new_lock =
  plan_file([entry("Runner", "507"), entry("Coach", "502"), entry("Reporter", "500")])

// The commentator has to disturb either Goal, or both A and B.
fn with_new_commentator(goal_range: Str, goal_step: Int) -> Text {
  match_day([
    commentator("Lead", range("500", "520"), 20_000),
    on_pitch("Goal", goal_range, goal_step),
    on_pitch("A", range("519.8", "547.3"), 27_500),
    on_pitch("B", range("520.2", "585.7"), 65_500),
  ])
}

const before_new_commentator =
  plan_file([entry("Goal", "500"), entry("A", "519.8"), entry("B", "520.2")])

test "a plan is saved in the morning, replanned in place, and then needs no changes"
    with scenarios {
  devices = [
    commentator("Lead", range("500", "510"), 10_000),
    microphone("Guest", range("520", "531"), 11_000),
  ]
  link = channel("Link", range("510", "520"))
  morning = """
    Derby
    2 of 2 devices placed. Frequencies are in MHz.

    == Booth ==
    Device  Kind                   Tune to  Spares
    Lead    commentary microphone  500.000  none
    Guest   microphone             531.000  none
    """

  evening = """
    Derby
    2 of 2 devices placed. Frequencies are in MHz.

    == Changes ==
    Lead (Booth): tune to 510.000. Was 500.000: in or beside Drone (500.000)
    Switch all of these off before tuning any.

    == Booth ==
    Device  Kind                   Tune to  Spares
    Lead    commentary microphone  510.000  none
    Guest   microphone             531.000  520.000
    Only one device in the whole venue may be on a spare at a time.
    """

  later = """
    Derby
    2 of 2 devices placed. Frequencies are in MHz.

    == Changes ==
    None.

    == Booth ==
    Device  Kind                   Tune to  Spares
    Lead    commentary microphone  510.000  none
    Guest   microphone             531.000  520.000
    Only one device in the whole venue may be on a spare at a time.
    """

  with_drone = match_day(devices, occupied: [drone("500")])
  with_tool(() => {
    check_run("--save plan.json", match_day(devices, occupied: [link]), 0, morning)
    check_run("--from plan.json --save plan.json", with_drone, 0, evening)
    check_run("--from plan.json", with_drone, 0, later)
  })
}

test "a drone on the cup final's analyst changes only the analyst's line of the saved plan"
    with scenarios {
  evening = with_occupied(cup_final, drone("470.5"))
  changes = """
    == Changes ==
    Analyst mic (Booth): tune to 471.400. Was 470.500: in or beside Drone (470.500)
    Switch all of these off before tuning any.
    """

  with_tool(() => {
    write_file("plan.json", cup_final_plan)
    expect run_command("- --from plan.json --save plan.json", input: evening).stdout
      .contains(changes)

    // Only the analyst's line changes, and its new spares avoid the ones that others keep.
    expect read_file("plan.json") == edited(
      cup_final_plan,
      `470.500, "spares": [533.650, 502.125]`,
      `471.400, "spares": [533.650, 502.825]`,
    )
  })
}

test "each kind of reason is given, and those who left the show come last" with scenarios {
  devices = [
    microphone("Guest", range("510", "547"), 37_000),
    commentator("Lead", range("500", "520"), 10_000),
    locked_on_pitch("Referee", "473"),
    on_pitch("Coach", range("590", "590")),
  ]
  show = match_day(devices, occupied: [drone("500")])
  sheets = """
    Derby
    4 of 4 devices placed. Frequencies are in MHz.

    == Changes ==
    Lead (Booth): tune to 520.000. Was 500.000: in or beside Drone (500.000)
    Referee (Pitch): tune to 473.000. Was 480.000: locked to another frequency
    Coach (Pitch): tune to 590.000. Was 591.000: it only tunes 590.000 in steps of 25 kHz
    runner: switch off. Was 540.000: no longer in the show
    Switch all of these off before tuning any.

    == Booth ==
    Device  Kind                   Tune to  Spares
    Lead    commentary microphone  520.000  none
    Guest   microphone             510.000  547.000
    Only one device in the whole venue may be on a spare at a time.

    == Pitch ==
    Device   Kind        Tune to  Spares
    Referee  microphone  473.000  locked
    Coach    microphone  590.000  none
    """

  saved = plan_file([
    entry("runner", "540"),
    entry("lead", "500"),
    entry("GUEST", "510"),
    entry("Referee", "480"),
    entry("Coach", "591"),
  ])
  with_tool(() => {
    write_file("plan.json", saved)
    check_run("--from plan.json", show, 0, sheets)
  })
}

test "a settled device doesn't move for other equipment" with scenarios {
  sheets = """
    Derby
    3 of 4 devices placed. Frequencies are in MHz.

    == Changes ==
    Coach (Pitch): switch off. Was 502.000: 2 x Referee (501.000) - Reporter (500.000) hits this device
    Referee (Pitch): tune to 501.000. Was off
    Switch all of these off before tuning any.

    == Pitch ==
    Device    Kind         Tune to  Spares
    Reporter  microphone   500.000  none
    Coach     microphone  KEEP OFF
    Runner    microphone   507.000  530.000
    Referee   microphone   501.000  locked
    Only one device in the whole venue may be on a spare at a time.

    == Left out ==
    Coach (Pitch) tunes 502.000-507.000 in steps of 5000 kHz.
    Every frequency is blocked: 1 by transmitters, 1 by mixing.
      502.000  2 x Referee (501.000) - Reporter (500.000) hits this device
      507.000  too close to Runner (507.000)
    """

  with_tool(() => {
    write_file("plan.json", before_new_lock)
    check_run("--from plan.json", with_new_lock(), 1, sheets)
  })
}

test "keeping a device on the air comes before making fewer changes" with scenarios {
  sheets = """
    Derby
    4 of 4 devices placed. Frequencies are in MHz.

    == Changes ==
    Lead (Booth): tune to 520.000. Was off
    A (Pitch): tune to 547.300. Was 519.800: too close to Lead (520.000)
    B (Pitch): tune to 585.700. Was 520.200: too close to Lead (520.000)
    Switch all of these off before tuning any.

    == Booth ==
    Device  Kind                   Tune to  Spares
    Lead    commentary microphone  520.000  none

    == Pitch ==
    Device  Kind        Tune to  Spares
    Goal    microphone  500.000  none
    A       microphone  547.300  none
    B       microphone  585.700  none
    """

  with_tool(() => {
    write_file("plan.json", before_new_commentator)
    check_run("--from plan.json", with_new_commentator(range("500", "500"), 25), 0, sheets)
  })
}

test "where everyone stays on the air either way, a commentator disturbs fewer" with scenarios {
  changes = """
    == Changes ==
    Lead (Booth): tune to 500.000. Was off
    Goal (Pitch): tune to 571.100. Was 500.000: too close to Lead (500.000)
    Switch all of these off before tuning any.
    """

  with_tool(() => {
    write_file("plan.json", before_new_commentator)
    run = run_command(
      "- --from plan.json",
      input: with_new_commentator(range("500", "571.1"), 71_100),
    )
    expect run.exit_code == 0 and run.stdout.contains(changes)
  })
}

test "a saved plan that's missing or has a mistake exits with 2, and is named" with scenarios {
  with_tool(() => {
    expect run_command("show.json --from plan.json")
      == CommandResult { exit_code: 2, stderr: "freqplan: \"plan.json\": no such file or folder\n" }

    write_file("plan.json", plan_file([entry("Lead", "510"), entry("lead ", "500")]))
    expect run_command("show.json --from plan.json") == CommandResult {
      exit_code: 2,
      stderr: "freqplan: plan.json: two devices are named \"lead \"\n",
    }

    write_file("plan.json", each("", cup_final, edited(old_plan, "540", `540, "x": 1`)))
    run = run_command("show.json --from plan.json")
    expect run.exit_code == 2 and run.stdout == "" and run.stderr.contains("plan.json")
  })
}

test "bad locks are refused in a replan as in a fresh plan" with scenarios {
  input = cup_final_with_bad_lock()
  with_tool(() => {
    write_file("plan.json", cup_final_plan)
    expect run_command("- --from plan.json", input: input) == run_command("-", input: input)
  })
}

test "--moves retunes a settled device to put another on the air" with scenarios {
  sheets = """
    Derby
    4 of 4 devices placed. Frequencies are in MHz.

    == Changes ==
    Coach (Pitch): tune to 507.000. Was 502.000: 2 x Referee (501.000) - Reporter (500.000) hits this device
    Runner (Pitch): tune to 530.000. Was 507.000: too close to Coach (507.000)
    Referee (Pitch): tune to 501.000. Was off
    Switch all of these off before tuning any.

    == Pitch ==
    Device    Kind        Tune to  Spares
    Reporter  microphone  500.000  none
    Coach     microphone  507.000  none
    Runner    microphone  530.000  none
    Referee   microphone  501.000  locked
    """

  with_tool(() => {
    write_file("plan.json", before_new_lock)
    check_run("--from plan.json --moves 1", with_new_lock(), 0, sheets)
  })
}

test "--moves never moves a settled commentator, or switches a device off" with scenarios {
  devices = [
    commentator("Lead", range("500", "510"), 10_000),
    commentator("Analyst", range("551", "570"), 19_000),
    on_pitch("Mascot", range("523", "523")),
    microphone("Guest", range("510", "523"), 13_000),
    on_pitch("Coach", range("551", "551")),
  ]
  show = match_day(devices, occupied: [drone("500")])
  sheets = """
    Derby
    3 of 5 devices placed. Frequencies are in MHz.

    == Changes ==
    Lead (Booth): tune to 510.000. Was 500.000: in or beside Drone (500.000)
    Guest (Booth): tune to 523.000. Was 510.000: too close to Lead (510.000)
    Switch all of these off before tuning any.

    == Booth ==
    Device   Kind                   Tune to  Spares
    Lead     commentary microphone  510.000  none
    Analyst  commentary microphone  551.000  570.000
    Guest    microphone             523.000  none
    Only one device in the whole venue may be on a spare at a time.

    == Pitch ==
    Device  Kind         Tune to  Spares
    Mascot  microphone  KEEP OFF
    Coach   microphone  KEEP OFF

    == Left out ==
    Mascot (Pitch) tunes 523.000 in steps of 25 kHz.
    Every frequency is blocked: 1 by transmitters.
      523.000  too close to Guest (523.000)

    Coach (Pitch) tunes 551.000 in steps of 25 kHz.
    Every frequency is blocked: 1 by transmitters.
      551.000  too close to Analyst (551.000)
    """

  saved = plan_file([entry("Lead", "500"), entry("Analyst", "551"), entry("Guest", "510")])
  with_tool(() => {
    write_file("plan.json", saved)
    check_run("--from plan.json --moves 2", show, 1, sheets)
  })
}

test "--moves keeps a new device on, though it keeps out one that was on the air" with scenarios {
  devices = [
    on_pitch("Reporter", range("500", "510"), 10_000),
    on_pitch("Coach", range("500", "520"), 20_000),
    on_pitch("Guest", range("510", "510")),
  ]
  show = match_day(devices, occupied: [drone("520")], band_edge: 100)
  sheets = """
    Derby
    2 of 3 devices placed. Frequencies are in MHz.

    == Changes ==
    Coach (Pitch): switch off. Was 520.000: in or beside Drone (520.000)
    Guest (Pitch): tune to 510.000. Was off
    Switch all of these off before tuning any.

    == Pitch ==
    Device    Kind         Tune to  Spares
    Reporter  microphone   500.000  none
    Coach     microphone  KEEP OFF
    Guest     microphone   510.000  none

    == Left out ==
    Coach (Pitch) tunes 500.000-520.000 in steps of 20000 kHz.
    Every frequency is blocked: 1 by occupied channels, 1 by transmitters.
      500.000  too close to Reporter (500.000)
      520.000  in or beside Drone (520.000)
    """

  with_tool(() => {
    write_file("plan.json", plan_file([entry("Reporter", "500"), entry("Coach", "520")]))
    check_run("--from plan.json --moves 5", show, 1, sheets)
  })
}

test "--moves without --from exits with 2" with scenarios {
  with_tool(() => {
    run = run_command("show.json --moves {each(0, 1)}")
    expect run.exit_code == 2 and run.stdout == "" and run.stderr.contains("--moves needs --from")
  })
}
