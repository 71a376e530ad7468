// These tests run the real main on a simulated machine.
import server/scenarios {
  CommandResult, check_all_or_nothing, check_concurrent, read_file, run_command, set_disk_fault,
  start_command, write_file,
}
import ./sample_files {
  channel, commentator, cup_final, cup_final_plan, cup_final_sheets, cup_final_with,
  cup_final_with_bad_lock, derby, drone, edited, entry, locked_on_pitch, match_day, microphone,
  on_pitch, plan_file, range, tight_fit,
}

fn with_tool(scene: fn()) {
  scenarios.run(main, autostart: false, files: [("show.json", cup_final)], scene)
}

fn check_run(options: Str, input: Str, exit_code: u8, sheets: Str) {
  expect run_command("- {options}", input: input)
    == CommandResult { exit_code, stdout: "{sheets}\n" }
}

test "the example's sheets, from a file or from standard input" with scenarios {
  with_tool(() => {
    expected = CommandResult { exit_code: 1, stdout: cup_final_sheets }
    expect run_command("show.json") == expected
    expect run_command("-", input: cup_final) == expected
  })
}

test "it exits with 0 when every device is placed" with scenarios {
  with_tool(() => {
    run = run_command("-", input: edited(cup_final, "519.6", "534"))
    expect run.exit_code == 0 and run.stdout.contains("10 of 10 devices placed")
    expect not run.stdout.contains("KEEP OFF")
  })
}

test "locks that can't be kept are explained, and no sheets are printed" with scenarios {
  with_tool(() => {
    (lock, reason) = each(
      ("518.600", "too close to Referee (518.500)"),
      ("518.100", "in or beside TV 21 (512.000-518.000)"),
      ("470.000", "outside or at the edge of the permitted bands"),
      ("520.010", "it only tunes 470.000-534.000 in steps of 25 kHz"),
    )
    stderr = "freqplan: no plan can keep these locks, so change or remove them:\n"
      + "  Stadium host, locked to {lock}: {reason}\n"
    expect run_command("-", input: edited(cup_final, "519.05", lock))
      == CommandResult { exit_code: 2, stderr }
  })
}

test "a missing or invalid file exits with 2" with scenarios {
  with_tool(() => {
    expect run_command("x")
      == CommandResult { exit_code: 2, stderr: "freqplan: \"x\": no such file or folder\n" }
    expect run_command("-", input: `{}`)
      == CommandResult { exit_code: 2, stderr: "freqplan: line 1: \"bands\": is needed\n" }
  })
}

test "lost output exits with 3" with scenarios {
  with_tool(() => {
    process = start_command("show.json")
    process.close_output()
    expect process.wait_for_exit(1m) == 3
  })
}

test "--spares sets how many spares are listed" with scenarios {
  with_tool(() => {
    expect run_command("show.json --spares 1").stdout.contains("microphone  470.100  534.000\n")
    expect run_command("show.json --spares 0").stdout.contains("microphone  470.100  none\n")
    expect run_command("show.json --spares -1").exit_code == 2
  })
}

test "--all-conflicts lists what the summary leaves out" with scenarios {
  slivers = List.filled_by(5, n => "\{ \"from_mhz\": 554.{n}, \"to_mhz\": 554.{n} }").join(", ")
  without_margin = edited(cup_final, `"band_edge": 100`, `"band_edge": 0`)
  input = edited(
    without_margin,
    `{ "from_mhz": 470, "to_mhz": 608 }`,
    slivers + `, { "from_mhz": 518.5, "to_mhz": 519.05 }`,
  )

  with_tool(() => {
    narrow_gap = "554.325-554.375  outside the permitted bands"
    expect not run_command("-", input: input).stdout.contains(narrow_gap)
    expect run_command("- --all-conflicts", input: input).stdout.contains(narrow_gap)
  })
}

test "--tries sets whether a plan is rearranged" with scenarios {
  with_tool(() => {
    expect run_command("- --tries 0", input: tight_fit()).exit_code == 1
    run = run_command("-", input: tight_fit())
    expect run.exit_code == 0 and run.stdout.contains("== Booth ==")
  })
}

test "a dial and limits as wide as all of radio are planned without a panic" with scenarios {
  (limit, placed) = each((1, 2), (2_999_999_999, 2), (3_000_000_000, 1))
  input = tight_fit("0.001", "3000000", limit)
  with_tool(() => {
    run = run_command("-", input: input)
    expect run.stderr == "" and run.stdout.contains("{placed} of 2 devices placed")
  })
}

test "a guest doesn't change which of two clashing commentators is on" with scenarios {
  bands = [range("470", "608")]
  lead = commentator("Lead", range("500", "500"))
  analyst = commentator("Analyst", range("500.2", "500.2"))
  guest = microphone("Guest", range("499.8", "499.8"))

  alone = """
    Derby
    1 of 2 devices placed. Frequencies are in MHz.

    == Booth ==
    Device   Kind                    Tune to  Spares
    Lead     commentary microphone   500.000  none
    Analyst  commentary microphone  KEEP OFF

    == Left out ==
    Analyst (Booth) tunes 500.200 in steps of 25 kHz.
    Every frequency is blocked: 1 by transmitters.
      500.200  too close to Lead (500.000)
    """

  with_guest = """
    Derby
    1 of 3 devices placed. Frequencies are in MHz.

    == Booth ==
    Device   Kind                    Tune to  Spares
    Lead     commentary microphone   500.000  none
    Analyst  commentary microphone  KEEP OFF
    Guest    microphone             KEEP OFF

    == Left out ==
    Analyst (Booth) tunes 500.200 in steps of 25 kHz.
    Every frequency is blocked: 1 by transmitters.
      500.200  too close to Lead (500.000)

    Guest (Booth) tunes 499.800 in steps of 25 kHz.
    Every frequency is blocked: 1 by transmitters.
      499.800  too close to Lead (500.000)
    """

  with_tool(() => {
    check_run("", derby(bands, [lead, analyst]), 1, alone)
    check_run("", derby(bands, [lead, analyst, guest]), 1, with_guest)
  })
}

test "with a band_edge of 0, a commentator moves to the very edge for a guest" with scenarios {
  lead = commentator("Lead", range("500", "501"), 1000)
  show =
    derby([range("500", "501")], [lead, microphone("Guest", range("500", "500"))], band_edge: 0)
  sheets = """
    Derby
    2 of 2 devices placed. Frequencies are in MHz.

    == Booth ==
    Device  Kind                   Tune to  Spares
    Lead    commentary microphone  501.000  none
    Guest   microphone             500.000  none
    """

  with_tool(() => check_run("", show, 0, sheets))
}

test "a frequency exactly band_edge from an end is permitted" with scenarios {
  low = microphone("Low", range("499.9", "500.1"), 1)
  high = microphone("High", range("500.5", "500.7"), 1)
  show = derby([range("500", "500.6")], [low, high], band_edge: 100)
  sheets = """
    Derby
    2 of 2 devices placed. Frequencies are in MHz.

    == Booth ==
    Device  Kind        Tune to  Spares
    Low     microphone  500.100  none
    High    microphone  500.500  none
    """

  with_tool(() => check_run("", show, 0, sheets))
}

test "no spare is in a margin, or in a band that's too narrow for its margins" with scenarios {
  guest = microphone("Guest", range("500", "502"), 500)
  show = derby([range("500", "501"), range("501.95", "502.1")], [guest], band_edge: 100)
  sheets = """
    Derby
    1 of 1 device placed. Frequencies are in MHz.

    == Booth ==
    Device  Kind        Tune to  Spares
    Guest   microphone  500.500  none
    """

  with_tool(() => check_run("", show, 0, sheets))
}

test "bands that touch each keep their own margins" with scenarios {
  guest = microphone("Guest", range("505.925", "506.075"))
  show = derby([range("500", "506"), range("506", "512")], [guest], band_edge: 100)
  sheets = """
    Derby
    0 of 1 device placed. Frequencies are in MHz.

    == Booth ==
    Device  Kind         Tune to  Spares
    Guest   microphone  KEEP OFF

    == Left out ==
    Guest (Booth) tunes 505.925-506.075 in steps of 25 kHz.
    Every frequency is blocked: 7 out of band.
      505.925-506.075  outside or at the edge of the permitted bands
    """

  with_tool(() => check_run("", show, 1, sheets))
}

test "a lock in a margin is refused" with scenarios {
  lock = each("470.075", "607.925")
  referee = microphone("Referee", range("470", "608"), lock: lock)
  input = derby([range("470", "608")], [referee], band_edge: 100)
  stderr = "freqplan: no plan can keep these locks, so change or remove them:\n"
    + "  Referee, locked to {lock}: outside or at the edge of the permitted bands\n"

  with_tool(() => {
    expect run_command("-", input: input) == CommandResult { exit_code: 2, stderr }
  })
}

test "a band_edge below 0 is refused" with scenarios {
  show = derby([range("470", "608")], [microphone("Guest", range("470", "534"))], band_edge: -1)
  stderr = "freqplan: line 4: \"spacing_khz.band_edge\": must be 0 to 3000000000\n"

  with_tool(() => {
    expect run_command("-", input: show) == CommandResult { exit_code: 2, stderr }
  })
}

const old_plan = plan_file([entry("Runner", "540")])

test "--save writes the placed devices to a new file, an empty one or an old plan" with scenarios {
  before: Str? = each(none, some(""), some(old_plan))
  with_tool(() => {
    if before is some(contents) { write_file("plan.json", contents) }
    expect run_command("show.json --save plan.json")
      == CommandResult { exit_code: 1, stdout: cup_final_sheets }
    expect read_file("plan.json") == cup_final_plan
  })
}

test "--save refuses to replace anything else, and prints no sheets" with scenarios {
  contents = each(
    cup_final,
    "\n",
    "notes",
    `{}`,
    edited(old_plan, "mhz", "khz"),
    plan_file([entry("Runner", "540", spares: "510")]),
  )
  with_tool(() => {
    write_file("other.json", contents)
    run = run_command("show.json --save other.json")
    expect run.exit_code == 2 and run.stdout == "" and run.stderr.contains("other.json")
    expect read_file("other.json") == contents
  })
}

test "nothing is saved if there's no plan, or the sheets are lost" with scenarios {
  with_tool(() => {
    write_file("plan.json", old_plan)
    expect run_command("- --save plan.json", input: cup_final_with_bad_lock()).exit_code == 2

    process = start_command("show.json --save plan.json")
    process.close_output()
    expect process.wait_for_exit(1m) == 3
    expect read_file("plan.json") == old_plan
  })
}

test "a failed save exits with 3 after the sheets, and leaves the old plan" with scenarios {
  with_tool(() => {
    write_file("plan.json", old_plan)
    set_disk_fault(:full)
    run = run_command("show.json --save {each("plan.json", "missing/plan.json")}")
    expect run.exit_code == 3 and run.stdout == cup_final_sheets
    expect run.stderr.starts_with("freqplan: the plan wasn't saved: ")
    expect read_file("plan.json") == old_plan
    expect run_command("show.json --save plan.json").exit_code == 3
  })
}

test "a crash or a failing disk leaves the old plan or the new one" with scenarios {
  with_tool(() => {
    write_file("plan.json", old_plan)
    check_all_or_nothing("- --save plan.json", input: tight_fit())
  })
}

test "a plan is saved in the morning, replanned in place, and then needs no changes"
    with scenarios {
  devices = [
    commentator("Lead", range("500", "510"), 10_000),
    microphone("Guest", range("520", "531"), 11_000),
  ]
  link = channel("Link", range("510", "520"))
  morning = """
    Derby
    2 of 2 devices placed. Frequencies are in MHz.

    == Booth ==
    Device  Kind                   Tune to  Spares
    Lead    commentary microphone  500.000  none
    Guest   microphone             531.000  none
    """

  evening = """
    Derby
    2 of 2 devices placed. Frequencies are in MHz.

    == Changes ==
    Lead (Booth): tune to 510.000. Was 500.000: in or beside Drone (500.000)
    Switch all of these off before tuning any.

    == Booth ==
    Device  Kind                   Tune to  Spares
    Lead    commentary microphone  510.000  none
    Guest   microphone             531.000  520.000
    Only one device in the whole venue may be on a spare at a time.
    """

  later = """
    Derby
    2 of 2 devices placed. Frequencies are in MHz.

    == Changes ==
    None.

    == Booth ==
    Device  Kind                   Tune to  Spares
    Lead    commentary microphone  510.000  none
    Guest   microphone             531.000  520.000
    Only one device in the whole venue may be on a spare at a time.
    """

  with_drone = match_day(devices, occupied: [drone("500")])
  with_tool(() => {
    check_run("--save plan.json", match_day(devices, occupied: [link]), 0, morning)
    check_run("--from plan.json --save plan.json", with_drone, 0, evening)
    check_run("--from plan.json", with_drone, 0, later)
  })
}

test "each kind of reason is given, and those who left the show come last" with scenarios {
  devices = [
    microphone("Guest", range("510", "547"), 37_000),
    commentator("Lead", range("500", "520"), 10_000),
    locked_on_pitch("Referee", "473"),
    on_pitch("Coach", range("590", "590")),
  ]
  show = match_day(devices, occupied: [drone("500")])
  sheets = """
    Derby
    4 of 4 devices placed. Frequencies are in MHz.

    == Changes ==
    Lead (Booth): tune to 520.000. Was 500.000: in or beside Drone (500.000)
    Referee (Pitch): tune to 473.000. Was 480.000: locked to another frequency
    Coach (Pitch): tune to 590.000. Was 591.000: it only tunes 590.000 in steps of 25 kHz
    runner: switch off. Was 540.000: no longer in the show
    Switch all of these off before tuning any.

    == Booth ==
    Device  Kind                   Tune to  Spares
    Lead    commentary microphone  520.000  none
    Guest   microphone             510.000  547.000
    Only one device in the whole venue may be on a spare at a time.

    == Pitch ==
    Device   Kind        Tune to  Spares
    Referee  microphone  473.000  locked
    Coach    microphone  590.000  none
    """

  saved = plan_file([
    entry("runner", "540"),
    entry("lead", "500"),
    entry("GUEST", "510"),
    entry("Referee", "480"),
    entry("Coach", "591"),
  ])
  with_tool(() => {
    write_file("plan.json", saved)
    check_run("--from plan.json", show, 0, sheets)
  })
}

// The referee's new lock makes a product that lands on the coach, who can only go where the runner
// is.
fn with_new_lock() -> Text {
  match_day([
    on_pitch("Reporter", range("500", "500")),
    on_pitch("Coach", range("502", "507"), 5000),
    on_pitch("Runner", range("507", "530"), 23_000),
    locked_on_pitch("Referee", "501"),
  ])
}

const before_new_lock =
  plan_file([entry("Runner", "507"), entry("Coach", "502"), entry("Reporter", "500")])

test "a settled device doesn't move for other equipment" with scenarios {
  sheets = """
    Derby
    3 of 4 devices placed. Frequencies are in MHz.

    == Changes ==
    Coach (Pitch): switch off. Was 502.000: 2 x Referee (501.000) - Reporter (500.000) hits this device
    Referee (Pitch): tune to 501.000. Was off
    Switch all of these off before tuning any.

    == Pitch ==
    Device    Kind         Tune to  Spares
    Reporter  microphone   500.000  none
    Coach     microphone  KEEP OFF
    Runner    microphone   507.000  530.000
    Referee   microphone   501.000  locked
    Only one device in the whole venue may be on a spare at a time.

    == Left out ==
    Coach (Pitch) tunes 502.000-507.000 in steps of 5000 kHz.
    Every frequency is blocked: 1 by transmitters, 1 by mixing.
      502.000  2 x Referee (501.000) - Reporter (500.000) hits this device
      507.000  too close to Runner (507.000)
    """

  with_tool(() => {
    write_file("plan.json", before_new_lock)
    check_run("--from plan.json", with_new_lock(), 1, sheets)
  })
}

// The commentator has to disturb either Goal, or both A and B.
fn with_new_commentator(goal_range: Str, goal_step: Int) -> Text {
  match_day([
    commentator("Lead", range("500", "520"), 20_000),
    on_pitch("Goal", goal_range, goal_step),
    on_pitch("A", range("519.8", "547.3"), 27_500),
    on_pitch("B", range("520.2", "585.7"), 65_500),
  ])
}

const before_new_commentator =
  plan_file([entry("Goal", "500"), entry("A", "519.8"), entry("B", "520.2")])

test "keeping a device on the air comes before making fewer changes" with scenarios {
  sheets = """
    Derby
    4 of 4 devices placed. Frequencies are in MHz.

    == Changes ==
    Lead (Booth): tune to 520.000. Was off
    A (Pitch): tune to 547.300. Was 519.800: too close to Lead (520.000)
    B (Pitch): tune to 585.700. Was 520.200: too close to Lead (520.000)
    Switch all of these off before tuning any.

    == Booth ==
    Device  Kind                   Tune to  Spares
    Lead    commentary microphone  520.000  none

    == Pitch ==
    Device  Kind        Tune to  Spares
    Goal    microphone  500.000  none
    A       microphone  547.300  none
    B       microphone  585.700  none
    """

  with_tool(() => {
    write_file("plan.json", before_new_commentator)
    check_run("--from plan.json", with_new_commentator(range("500", "500"), 25), 0, sheets)
  })
}

test "where everyone stays on the air either way, a commentator disturbs fewer" with scenarios {
  changes = """
    == Changes ==
    Lead (Booth): tune to 500.000. Was off
    Goal (Pitch): tune to 571.100. Was 500.000: too close to Lead (500.000)
    Switch all of these off before tuning any.
    """

  with_tool(() => {
    write_file("plan.json", before_new_commentator)
    run = run_command(
      "- --from plan.json",
      input: with_new_commentator(range("500", "571.1"), 71_100),
    )
    expect run.exit_code == 0 and run.stdout.contains(changes)
  })
}

test "a saved plan that's missing or has a mistake exits with 2, and is named" with scenarios {
  with_tool(() => {
    expect run_command("show.json --from plan.json")
      == CommandResult { exit_code: 2, stderr: "freqplan: \"plan.json\": no such file or folder\n" }

    write_file("plan.json", plan_file([entry("Lead", "510"), entry("lead ", "500")]))
    expect run_command("show.json --from plan.json") == CommandResult {
      exit_code: 2,
      stderr: "freqplan: plan.json: two devices are named \"lead \"\n",
    }

    write_file("plan.json", each("", cup_final, edited(old_plan, "540", `540, "x": 1`)))
    run = run_command("show.json --from plan.json")
    expect run.exit_code == 2 and run.stdout == "" and run.stderr.contains("plan.json")
  })
}

test "spares that aren't a list make the saved plan malformed" with scenarios {
  show = match_day([
    commentator("Lead", range("500", "510"), 10_000),
    microphone("Guest", range("541", "548"), 7000),
  ])
  saved = plan_file([entry("Lead", "500", spares: "510")])
  with_tool(() => {
    write_file("plan.json", saved)
    run = run_command("- --from plan.json", input: show)
    expect run.exit_code == 2 and run.stdout == "" and run.stderr.contains("plan.json")
  })
}

test "bad locks are refused in a replan as in a fresh plan" with scenarios {
  input = cup_final_with_bad_lock()
  with_tool(() => {
    write_file("plan.json", cup_final_plan)
    expect run_command("- --from plan.json", input: input) == run_command("-", input: input)
  })
}

test "--moves retunes a settled device to put another on the air" with scenarios {
  sheets = """
    Derby
    4 of 4 devices placed. Frequencies are in MHz.

    == Changes ==
    Coach (Pitch): tune to 507.000. Was 502.000: 2 x Referee (501.000) - Reporter (500.000) hits this device
    Runner (Pitch): tune to 530.000. Was 507.000: too close to Coach (507.000)
    Referee (Pitch): tune to 501.000. Was off
    Switch all of these off before tuning any.

    == Pitch ==
    Device    Kind        Tune to  Spares
    Reporter  microphone  500.000  none
    Coach     microphone  507.000  none
    Runner    microphone  530.000  none
    Referee   microphone  501.000  locked
    """

  with_tool(() => {
    write_file("plan.json", before_new_lock)
    check_run("--from plan.json --moves 1", with_new_lock(), 0, sheets)
  })
}

test "--moves never moves a settled commentator, or switches a device off" with scenarios {
  devices = [
    commentator("Lead", range("500", "510"), 10_000),
    commentator("Analyst", range("551", "570"), 19_000),
    on_pitch("Mascot", range("523", "523")),
    microphone("Guest", range("510", "523"), 13_000),
    on_pitch("Coach", range("551", "551")),
  ]
  show = match_day(devices, occupied: [drone("500")])
  sheets = """
    Derby
    3 of 5 devices placed. Frequencies are in MHz.

    == Changes ==
    Lead (Booth): tune to 510.000. Was 500.000: in or beside Drone (500.000)
    Guest (Booth): tune to 523.000. Was 510.000: too close to Lead (510.000)
    Switch all of these off before tuning any.

    == Booth ==
    Device   Kind                   Tune to  Spares
    Lead     commentary microphone  510.000  none
    Analyst  commentary microphone  551.000  570.000
    Guest    microphone             523.000  none
    Only one device in the whole venue may be on a spare at a time.

    == Pitch ==
    Device  Kind         Tune to  Spares
    Mascot  microphone  KEEP OFF
    Coach   microphone  KEEP OFF

    == Left out ==
    Mascot (Pitch) tunes 523.000 in steps of 25 kHz.
    Every frequency is blocked: 1 by transmitters.
      523.000  too close to Guest (523.000)

    Coach (Pitch) tunes 551.000 in steps of 25 kHz.
    Every frequency is blocked: 1 by transmitters.
      551.000  too close to Analyst (551.000)
    """

  saved = plan_file([entry("Lead", "500"), entry("Analyst", "551"), entry("Guest", "510")])
  with_tool(() => {
    write_file("plan.json", saved)
    check_run("--from plan.json --moves 2", show, 1, sheets)
  })
}

test "--moves without --from exits with 2" with scenarios {
  with_tool(() => {
    run = run_command("show.json --moves {each(0, 1)}")
    expect run.exit_code == 2 and run.stdout == "" and run.stderr.contains("--moves needs --from")
  })
}

test "two runs that save at once leave one whole plan" with scenarios {
  with_tool(() => {
    write_file("plan.json", old_plan)
    write_file("first.json", tight_fit())
    write_file("second.json", tight_fit(guest: "Coach"))
    check_concurrent("first.json --save plan.json", "second.json --save plan.json")
  })
}

test "the replan in README.md" with scenarios {
  evening = cup_final_with(drone("470.5"))
  changes = """
    == Changes ==
    Analyst mic (Booth): tune to 471.400. Was 470.500: in or beside Drone (470.500)
    Switch all of these off before tuning any.
    """

  with_tool(() => {
    write_file("plan.json", cup_final_plan)
    expect run_command("- --from plan.json --save plan.json", input: evening).stdout
      .contains(changes)

    // Only the analyst's line changes, and its new spares avoid the ones that others keep.
    expect read_file("plan.json") == edited(
      cup_final_plan,
      `470.500, "spares": [533.650, 502.125]`,
      `471.400, "spares": [533.650, 502.825]`,
    )
  })
}

fn lead_and_guest() -> List<Text> {
  [commentator("Lead", range("500", "530")), microphone("Guest", range("540", "560"))]
}

fn unchanged_booth(lead: Str, guest: Str, changes: Str = "None.") -> Text {
  """
    Derby
    2 of 2 devices placed. Frequencies are in MHz.

    == Changes ==
    {changes}

    == Booth ==
    Device  Kind                   Tune to  Spares
    Lead    commentary microphone  500.000  {lead}
    Guest   microphone             541.000  {guest}
    Only one device in the whole venue may be on a spare at a time.
    """
}

test "devices that stay keep their spares, through a replan in place and the next" with scenarios {
  coach = on_pitch("Coach", range("580", "597"), 17_000)
  show = match_day(lead_and_guest() + [coach], occupied: [drone("580")])
  saved = plan_file([
    entry("Lead", "500", spares: "[512.5, 503.025]"),
    entry("guest", "541", spares: "[547, 555.75]"),
    entry("Coach", "580", spares: "[]"),
  ])
  change = """
    Coach (Pitch): tune to 597.000. Was 580.000: in or beside Drone (580.000)
    Switch all of these off before tuning any.
    """

  sheets = """
    Derby
    3 of 3 devices placed. Frequencies are in MHz.

    == Changes ==
    {change}

    == Booth ==
    Device  Kind                   Tune to  Spares
    Lead    commentary microphone  500.000  512.500  503.025
    Guest   microphone             541.000  547.000  555.750
    Only one device in the whole venue may be on a spare at a time.

    == Pitch ==
    Device  Kind        Tune to  Spares
    Coach   microphone  597.000  none
    """

  with_tool(() => {
    write_file("plan.json", saved)
    check_run("--from plan.json --save plan.json", show, 0, sheets)
    check_run("--from plan.json", show, 0, edited(sheets, change, "None."))
  })
}

test "saved spares are listed in the saved order, up to --spares" with scenarios {
  erasures = """
    Lead (Booth): stays on 500.000. Erase from its spares: 503.025 520.000
    Guest (Booth): stays on 541.000. Erase from its spares: 547.000 544.000
    """
  (count, sheets) = each(
    (1, unchanged_booth("512.500", "555.750", erasures)),
    (3, unchanged_booth("512.500  503.025  520.000", "555.750  547.000  544.000")),
  )
  show = match_day(lead_and_guest())
  saved = plan_file([
    entry("Lead", "500", spares: "[512.5, 503.025, 520]"),
    entry("Guest", "541", spares: "[555.75, 547, 544]"),
  ])
  with_tool(() => {
    write_file("plan.json", saved)
    check_run("--spares {count} --from plan.json", show, 0, sheets)
  })
}

test "a device that's short of spares gets more, after the saved ones" with scenarios {
  show = match_day([
    commentator("Lead", range("500", "520"), 10_000),
    microphone("Guest", range("541", "555"), 7000),
  ])
  saved = plan_file([entry("Lead", "500", spares: "[510]"), entry("Guest", "541", spares: "[548]")])
  with_tool(() => {
    write_file("plan.json", saved)
    check_run("--from plan.json", show, 0, unchanged_booth("510.000  520.000", "548.000  555.000"))
  })
}

test "a device whose entry has no spares, or an empty list, gets new ones" with scenarios {
  show = match_day([
    commentator("Lead", range("500", "510"), 10_000),
    microphone("Guest", range("541", "548"), 7000),
  ])
  saved = plan_file([entry("Lead", "500"), entry("Guest", "541", spares: "[]")])
  with_tool(() => {
    write_file("plan.json", saved)
    check_run("--from plan.json", show, 0, unchanged_booth("510.000", "548.000"))
  })
}

test "a saved spare that a new channel covers is replaced, and is named until the plan is saved"
    with scenarios {
  show = match_day(lead_and_guest(), occupied: [drone("512.5")])
  erasure = "Lead (Booth): stays on 500.000. Erase from its spares: 512.500"
  sheets = unchanged_booth("503.025  530.000", "547.000  555.750", erasure)
  saved = plan_file([
    entry("Lead", "500", spares: "[512.5, 503.025]"),
    entry("Guest", "541", spares: "[547, 555.75]"),
  ])
  with_tool(() => {
    write_file("plan.json", saved)
    check_run("--from plan.json", show, 0, sheets)
    check_run("--from plan.json --save plan.json", show, 0, sheets)
    check_run("--from plan.json", show, 0, edited(sheets, erasure, "None."))
  })
}

test "a signal on one of the cup final's spares is a change" with scenarios {
  changes = """
    == Changes ==
    Lead mic (Booth): stays on 470.100. Erase from its spares: 501.775

    """

  with_tool(() => {
    write_file("plan.json", cup_final_plan)
    input = cup_final_with(channel("Link", range("501.775", "501.775")))
    expect run_command("- --from plan.json", input: input).stdout.contains("{changes}\n== Booth")
  })
}

test "the spares to erase come after all other changes, in the show's order" with scenarios {
  signals = [drone("580"), channel("Taxi", range("520", "520"))]
  devices = [
    commentator("Lead", range("500", "530"), 10_000),
    on_pitch("Coach", range("548", "580"), 32_000),
    microphone("Guest", range("541", "555"), 7000),
  ]
  show = match_day(devices, occupied: signals)
  saved = plan_file([
    entry("guest", "541", spares: "[548, 555]"),
    entry("Coach", "580", spares: "[548]"),
    entry("Crowd", "600", spares: "[602]"),
    entry("Lead", "500", spares: "[520, 510]"),
  ])
  sheets = """
    Derby
    3 of 3 devices placed. Frequencies are in MHz.

    == Changes ==
    Coach (Pitch): tune to 548.000. Was 580.000: in or beside Drone (580.000)
    Crowd: switch off. Was 600.000: no longer in the show
    Switch all of these off before tuning any.
    Lead (Booth): stays on 500.000. Erase from its spares: 520.000
    Guest (Booth): stays on 541.000. Erase from its spares: 548.000

    == Booth ==
    Device  Kind                   Tune to  Spares
    Lead    commentary microphone  500.000  510.000  530.000
    Guest   microphone             541.000  555.000
    Only one device in the whole venue may be on a spare at a time.

    == Pitch ==
    Device  Kind        Tune to  Spares
    Coach   microphone  548.000  none
    """

  with_tool(() => {
    write_file("plan.json", saved)
    check_run("--from plan.json", show, 0, sheets)
  })
}

test "each spare to erase is named once, a locked device's too, but never the device's own frequency"
    with scenarios {
  show = match_day([
    commentator("Lead", range("500", "530")),
    microphone("Guest", range("540", "560"), lock: "541"),
  ])
  erasures = """
    Lead (Booth): stays on 500.000. Erase from its spares: 520.100 500.100
    Guest (Booth): stays on 541.000. Erase from its spares: 555.750 547.000
    """

  saved = plan_file([
    entry("Lead", "500", spares: "[500, 520, 520.1, 500.1, 520, 520.1, 503.025]"),
    entry("Guest", "541", spares: "[555.75, 547]"),
  ])
  with_tool(() => {
    write_file("plan.json", saved)
    check_run("--from plan.json", show, 0, unchanged_booth("520.000  503.025", "locked", erasures))
  })
}
