// The command with --spares, and the spares that a replan keeps, adds and says to erase.
import server/scenarios { run_command, write_file }
import ./main { check_run, with_tool }
import ./sample_files {
  channel, commentator, cup_final_plan, cup_final, drone, edited, entry, match_day, microphone,
  on_pitch, plan_file, range, with_occupied,
}

fn lead_and_guest() -> List<Text> {
  [commentator("Lead", range("500", "530")), microphone("Guest", range("540", "560"))]
}

fn unchanged_booth(lead: Str, guest: Str, changes: Str = "None.") -> Text {
  """
    Derby
    2 of 2 devices placed. Frequencies are in MHz.

    == Changes ==
    {changes}

    == Booth ==
    Device  Kind                   Tune to  Spares
    Lead    commentary microphone  500.000  {lead}
    Guest   microphone             541.000  {guest}
    Only one device in the whole venue may be on a spare at a time.
    """
}

test "--spares sets how many spares are listed" with scenarios {
  with_tool(() => {
    expect run_command("show.json --spares 1").stdout.contains("microphone  470.100  534.000\n")
    expect run_command("show.json --spares 0").stdout.contains("microphone  470.100  none\n")
    expect run_command("show.json --spares -1").exit_code == 2
  })
}

test "devices that stay keep their spares, through a replan in place and the next" with scenarios {
  coach = on_pitch("Coach", range("580", "597"), 17_000)
  show = match_day(lead_and_guest() + [coach], occupied: [drone("580")])
  saved = plan_file([
    entry("Lead", "500", spares: "[512.5, 503.025]"),
    entry("guest", "541", spares: "[547, 555.75]"),
    entry("Coach", "580", spares: "[]"),
  ])
  change = """
    Coach (Pitch): tune to 597.000. Was 580.000: in or beside Drone (580.000)
    Switch all of these off before tuning any.
    """

  sheets = """
    Derby
    3 of 3 devices placed. Frequencies are in MHz.

    == Changes ==
    {change}

    == Booth ==
    Device  Kind                   Tune to  Spares
    Lead    commentary microphone  500.000  512.500  503.025
    Guest   microphone             541.000  547.000  555.750
    Only one device in the whole venue may be on a spare at a time.

    == Pitch ==
    Device  Kind        Tune to  Spares
    Coach   microphone  597.000  none
    """

  with_tool(() => {
    write_file("plan.json", saved)
    check_run("--from plan.json --save plan.json", show, 0, sheets)
    check_run("--from plan.json", show, 0, edited(sheets, change, "None."))
  })
}

test "saved spares are listed in the saved order, up to --spares" with scenarios {
  erasures = """
    Lead (Booth): stays on 500.000. Erase from its spares: 503.025 520.000
    Guest (Booth): stays on 541.000. Erase from its spares: 547.000 544.000
    """
  (count, sheets) = each(
    (1, unchanged_booth("512.500", "555.750", erasures)),
    (3, unchanged_booth("512.500  503.025  520.000", "555.750  547.000  544.000")),
  )
  show = match_day(lead_and_guest())
  saved = plan_file([
    entry("Lead", "500", spares: "[512.5, 503.025, 520]"),
    entry("Guest", "541", spares: "[555.75, 547, 544]"),
  ])
  with_tool(() => {
    write_file("plan.json", saved)
    check_run("--spares {count} --from plan.json", show, 0, sheets)
  })
}

test "a device that's short of spares gets more, after the saved ones" with scenarios {
  show = match_day([
    commentator("Lead", range("500", "520"), 10_000),
    microphone("Guest", range("541", "555"), 7000),
  ])
  saved = plan_file([entry("Lead", "500", spares: "[510]"), entry("Guest", "541", spares: "[548]")])
  with_tool(() => {
    write_file("plan.json", saved)
    check_run("--from plan.json", show, 0, unchanged_booth("510.000  520.000", "548.000  555.000"))
  })
}

test "a device whose entry has no spares, or an empty list, gets new ones" with scenarios {
  show = match_day([
    commentator("Lead", range("500", "510"), 10_000),
    microphone("Guest", range("541", "548"), 7000),
  ])
  saved = plan_file([entry("Lead", "500"), entry("Guest", "541", spares: "[]")])
  with_tool(() => {
    write_file("plan.json", saved)
    check_run("--from plan.json", show, 0, unchanged_booth("510.000", "548.000"))
  })
}

test "new spares are packed together to avoid those that a neighbor keeps" with scenarios {
  devices = [
    on_pitch("A", range("501.4", "503.5"), 350),
    on_pitch("B", range("500", "501.75"), 350),
  ]
  saved = plan_file([entry("A", "503.5", spares: "[501.4, 501.75, 502.8]"), entry("B", "500")])
  sheets = """
    Derby
    2 of 2 devices placed. Frequencies are in MHz.

    == Changes ==
    None.

    == Pitch ==
    Device  Kind        Tune to  Spares
    A       microphone  503.500  501.400  501.750  502.800
    B       microphone  500.000  501.050  500.350  500.700
    Only one device in the whole venue may be on a spare at a time.
    """

  with_tool(() => {
    write_file("plan.json", saved)
    check_run("--spares 3 --from plan.json", match_day(devices, band_edge: 100), 0, sheets)
  })
}

test "spares that aren't a list make the saved plan malformed" with scenarios {
  show = match_day([
    commentator("Lead", range("500", "510"), 10_000),
    microphone("Guest", range("541", "548"), 7000),
  ])
  saved = plan_file([entry("Lead", "500", spares: "510")])
  with_tool(() => {
    write_file("plan.json", saved)
    run = run_command("- --from plan.json", input: show)
    expect run.exit_code == 2 and run.stdout == "" and run.stderr.contains("plan.json")
  })
}

test "a saved spare that a new channel covers is replaced, and is named until the plan is saved"
    with scenarios {
  show = match_day(lead_and_guest(), occupied: [drone("512.5")])
  erasure = "Lead (Booth): stays on 500.000. Erase from its spares: 512.500"
  sheets = unchanged_booth("503.025  530.000", "547.000  555.750", erasure)
  saved = plan_file([
    entry("Lead", "500", spares: "[512.5, 503.025]"),
    entry("Guest", "541", spares: "[547, 555.75]"),
  ])
  with_tool(() => {
    write_file("plan.json", saved)
    check_run("--from plan.json", show, 0, sheets)
    check_run("--from plan.json --save plan.json", show, 0, sheets)
    check_run("--from plan.json", show, 0, edited(sheets, erasure, "None."))
  })
}

test "a signal on one of the cup final's spares is a change" with scenarios {
  changes = """
    == Changes ==
    Lead mic (Booth): stays on 470.100. Erase from its spares: 501.775

    """

  with_tool(() => {
    write_file("plan.json", cup_final_plan)
    input = with_occupied(cup_final, channel("Link", range("501.775", "501.775")))
    expect run_command("- --from plan.json", input: input).stdout.contains("{changes}\n== Booth")
  })
}

test "the spares to erase come after all other changes, in the show's order" with scenarios {
  signals = [drone("580"), channel("Taxi", range("520", "520"))]
  devices = [
    commentator("Lead", range("500", "530"), 10_000),
    on_pitch("Coach", range("548", "580"), 32_000),
    microphone("Guest", range("541", "555"), 7000),
  ]
  show = match_day(devices, occupied: signals)
  saved = plan_file([
    entry("guest", "541", spares: "[548, 555]"),
    entry("Coach", "580", spares: "[548]"),
    entry("Crowd", "600", spares: "[602]"),
    entry("Lead", "500", spares: "[520, 510]"),
  ])
  sheets = """
    Derby
    3 of 3 devices placed. Frequencies are in MHz.

    == Changes ==
    Coach (Pitch): tune to 548.000. Was 580.000: in or beside Drone (580.000)
    Crowd: switch off. Was 600.000: no longer in the show
    Switch all of these off before tuning any.
    Lead (Booth): stays on 500.000. Erase from its spares: 520.000
    Guest (Booth): stays on 541.000. Erase from its spares: 548.000

    == Booth ==
    Device  Kind                   Tune to  Spares
    Lead    commentary microphone  500.000  510.000  530.000
    Guest   microphone             541.000  555.000
    Only one device in the whole venue may be on a spare at a time.

    == Pitch ==
    Device  Kind        Tune to  Spares
    Coach   microphone  548.000  none
    """

  with_tool(() => {
    write_file("plan.json", saved)
    check_run("--from plan.json", show, 0, sheets)
  })
}

test "each spare to erase is named once, a locked device's too, but never the device's own frequency"
    with scenarios {
  show = match_day([
    commentator("Lead", range("500", "530")),
    microphone("Guest", range("540", "560"), lock: "541"),
  ])
  erasures = """
    Lead (Booth): stays on 500.000. Erase from its spares: 520.100 500.100
    Guest (Booth): stays on 541.000. Erase from its spares: 555.750 547.000
    """

  saved = plan_file([
    entry("Lead", "500", spares: "[500, 520, 520.1, 500.1, 520, 520.1, 503.025]"),
    entry("Guest", "541", spares: "[555.75, 547]"),
  ])
  with_tool(() => {
    write_file("plan.json", saved)
    check_run("--from plan.json", show, 0, unchanged_booth("520.000  503.025", "locked", erasures))
  })
}
