// The command with --save.
import server/scenarios {
  CommandResult, check_all_or_nothing, check_concurrent, read_file, run_command, set_disk_fault,
  start_command, write_file,
}
import ./main { with_tool }
import ./sample_files {
  cup_final, cup_final_plan, cup_final_sheets, cup_final_with_bad_lock, edited, entry, match_day,
  microphone, old_plan, plan_file, range, tight_fit,
}

fn lone_guest() -> Text {
  match_day([microphone("Guest", range("540", "540"))], band_edge: 100)
}

test "--save writes the placed devices to a new file, an empty one or an old plan" with scenarios {
  before: Str? = each(none, some(""), some(old_plan))
  with_tool(() => {
    if before is some(contents) { write_file("plan.json", contents) }
    expect run_command("show.json --save plan.json")
      == CommandResult { exit_code: 1, stdout: cup_final_sheets }
    expect read_file("plan.json") == cup_final_plan
  })
}

test "--save refuses to replace anything else, and prints no sheets" with scenarios {
  contents = each(
    cup_final,
    "\n",
    "notes",
    `{}`,
    edited(old_plan, "mhz", "khz"),
    plan_file([entry("Runner", "540", spares: "510")]),
  )
  with_tool(() => {
    write_file("other.json", contents)
    run = run_command("show.json --save other.json")
    expect run.exit_code == 2 and run.stdout == "" and run.stderr.contains("other.json")
    expect read_file("other.json") == contents
  })
}

test "--save won't replace the show that it's planning" with scenarios {
  with_tool(() => {
    write_file("show.json", lone_guest())
    run = run_command("--save show.json show.json")
    expect run.exit_code == 2 and run.stdout == "" and run.stderr.contains("won't replace")
    expect read_file("show.json") == lone_guest()
  })
}

test "nothing is saved if there's no plan, or the sheets are lost" with scenarios {
  with_tool(() => {
    write_file("plan.json", old_plan)
    expect run_command("- --save plan.json", input: cup_final_with_bad_lock()).exit_code == 2

    process = start_command("show.json --save plan.json")
    process.close_output()
    expect process.wait_for_exit(1m) == 3
    expect read_file("plan.json") == old_plan
  })
}

test "--save into a missing folder prints the sheets, saves nothing and exits with 3"
    with scenarios {
  sheets = """
    Derby
    1 of 1 device placed. Frequencies are in MHz.

    == Booth ==
    Device  Kind        Tune to  Spares
    Guest   microphone  540.000  none
    """

  with_tool(() => {
    write_file("show.json", lone_guest())
    run = run_command("--save missing/plan.json show.json")
    expect run.exit_code == 3 and run.stdout == "{sheets}\n" and run.stderr.contains("wasn't saved")
    expect read_file("missing/plan.json") is none and read_file("plan.json") is none
  })
}

test "a failed save exits with 3 after the sheets, and leaves the old plan" with scenarios {
  with_tool(() => {
    write_file("plan.json", old_plan)
    set_disk_fault(:full)
    run = run_command("show.json --save {each("plan.json", "missing/plan.json")}")
    expect run.exit_code == 3 and run.stdout == cup_final_sheets
    expect run.stderr.starts_with("freqplan: the plan wasn't saved: ")
    expect read_file("plan.json") == old_plan
    expect run_command("show.json --save plan.json").exit_code == 3
  })
}

test "a crash or a failing disk leaves the old plan or the new one" with scenarios {
  with_tool(() => {
    write_file("plan.json", old_plan)
    check_all_or_nothing("- --save plan.json", input: tight_fit())
  })
}

test "two runs that save at once leave one whole plan" with scenarios {
  with_tool(() => {
    write_file("plan.json", old_plan)
    write_file("first.json", tight_fit())
    write_file("second.json", tight_fit(guest: "Coach"))
    check_concurrent("first.json --save plan.json", "second.json --save plan.json")
  })
}
