// The examples in README.md run as shown.
import server/scenarios { read_file, run_command }
import ./main { with_tool }
import ./sample_files { drone, with_occupied }

const readme: Str = embed "../README.md"

fn show() -> Text {
  (_, rest) = readme.cut_text("<<'END'\n")
  (rest else panic("README.md writes a show file")).cut_text("\nEND\n").0
}

fn has_block(language: Str, text: Str) -> Bool { readme.contains("```{language}\n{text}```\n") }

test "README.md's show gives its sheets and its saved plan" with scenarios {
  with_tool(() => {
    run = run_command("- --save plan.json", input: show())
    expect run.exit_code == 1 and has_block("text", run.stdout)
    expect read_file("plan.json") is some(saved) and has_block("json", saved)
  })
}

test "README.md's drones give its changes" with scenarios {
  (mhz, heading) = each(("554", "== Changes ==\n"), ("534", ""))
  with_tool(() => {
    expect run_command("- --save plan.json", input: show()).exit_code == 1
    run = run_command("- --from plan.json", input: with_occupied(show(), drone(mhz)))
    after_heading = run.stdout.cut_text("== Changes ==\n").1 else panic("a replan lists changes")
    expect has_block("text", "{heading}{after_heading.cut_text("\n\n").0}\n")
  })
}
