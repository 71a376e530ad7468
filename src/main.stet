// freqplan [options] SHOW
//
// This is the only module that reads or prints anything.
import cli
import io
import ./changes
import ./input { InvalidFile }
import ./left_out { Detail }
import ./locks { BadLocks }
import ./plan { Plan }
import ./replan { Replan, ReplanOptions }
import ./report
import ./saved_file
import ./search
import ./show { Show }
import ./show_file
import ./spares
import ./wording

// Assigns frequencies to a broadcast's microphones and earpieces, and prints the tuning sheets.
// Exits with 1 if a device is left out, and with 2 if there's no plan.
data Options {
  show: cli.FileOrDash,  // the JSON file that describes the show, or - for standard input
  spares: Size = spares.default_count,  // how many spares to list for each device
  all_conflicts: Bool,  // list every conflict behind a device that's left out, not just the widest
  tries: Size = search.default_tries,  // how many times to rearrange a plan that leaves someone out
  save: cli.File?,  // write the plan to this file, once the sheets are printed
  from: cli.File?,  // start from this saved plan, and retune only what has to move
  moves: Size?,  // with --from, let N more devices be retuned if that puts more on the air
} where moves is none or from is not none, "--moves needs --from"

Options is cli.Cli { show as "SHOW", save as "--save FILE", from as "--from FILE" }

table Outcome   | exit_code: u8 {
  all_placed    | 0
  some_left_out | 1
  no_plan       | 2
  output_lost   | 3
}

fn complain(outcome: Outcome, message: Str) -> u8 {
  io.print_error("freqplan: {message}")
  outcome.exit_code
}

data Irreplaceable { reason: Text }

// A slip on the command line mustn't cost the engineer a show, or any other file.
fn check_replaceable(file: cli.File) {
  stat = io.stat(file.path()) else return
  if stat.kind is not :file or stat.size == 0 { return }

  source = io.read(file.path()) catch e { fail Irreplaceable { reason: "{e}" } }
  _ = saved_file.parse(source) catch e {
    fail Irreplaceable { reason: "{file} isn't a saved plan: {e.message}" }
  }
}

Irreplaceable is Shown {
  fn text(self) -> Text { "--save won't replace a file that may be needed. {@reason}" }
}

fn save(plan: Plan, file: cli.File) {
  claim before io.save(_, _, _) { check_replaceable(file) returned _ }

  check_replaceable(file)  // The file may have changed during the search.
  io.save(file.path(), saved_file.render(plan.show, plan.carriers, plan.spares))
}

// Returns the plan, and for a replan the section that lists its changes.
fn plan_show(show: Show, options: Options) -> (Plan, Text?) {
  file = options.from else return (Plan(show, options.tries, options.spares), none)
  saved = saved_file.parse_for(show, io.read(file.path())) catch InvalidFile(mistake) {
    fail InvalidFile { message: "{file}: {mistake.message}" }
  }

  replan = Replan(show, saved, ReplanOptions {
    moves: options.moves else 0,
    tries: options.tries,
    spares_each: options.spares,
  })

  (replan.plan, changes.section(replan))
}

fn main() -> u8 {
  claim before io.save(_, _, _) { io.write_stdout returned _ }

  options = cli.read<Options>("freqplan") catch e { return cli.report(e) }
  source = io.reader_or_stdin(options.show.path()).read_all() catch e {
    return complain(:no_plan, "{e}")
  }

  show = show_file.parse(source) catch e { return complain(:no_plan, e.message) }
  if options.save is some(file) {
    check_replaceable(file) catch e {
      // A file that can't even be looked up is a failure to save, which comes after the sheets.
      if e is Irreplaceable(refusal) { return complain(:no_plan, "{refusal}") }
    }
  }

  (plan, change_list) = plan_show(show, options) catch e {
    return complain(:no_plan, match e {
      BadLocks(bad) => wording.bad_locks_text(show, bad)
      InvalidFile(mistake) => mistake.message
      io.Error(error) => "{error}"
    })
  }

  detail: Detail = if options.all_conflicts { :all_conflicts } else { :widest_conflicts }
  sheets = report.render(plan, detail, change_list)
  io.write_stdout(sheets) catch e {
    return complain(:output_lost, "the sheets are incomplete: {e}")
  }

  if options.save is some(file) {
    save(plan, file) catch e { return complain(:output_lost, "the plan wasn't saved: {e}") }
  }

  outcome: Outcome = if plan.left_out.is_empty() { :all_placed } else { :some_left_out }
  outcome.exit_code
}
