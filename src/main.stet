// The command: reads a catalog of textbook sections, and prints a reading list.
import cli
import io
import system
import ./catalog { Catalog, SwitchCost }
import ./gaps
import ./gaps_left { find_gaps_left }
import ./look_ups { allow_untaught }
import ./parse
import ./plan
import ./report
import ./sections { Pages }
import ./ticks { count_ticks }
import ./warnings { find_warnings }

// Plans what to read, and in what order, to reach the ideas that you need.
data Options {
  file: cli.FileOrDash,  // your books, goals and what you know, or - for standard input
  pages_per_week: Pages = 40,  // the most that you can read in a week
  switch_cost: SwitchCost = 10,  // what one change of notation costs you, in pages
  look_up: Pages?,  // as a last resort, look up ideas that no section teaches, at N pages each
  effort: Effort = 1,  // search N times as long for a cheaper list
}

Options is cli.Cli {
  file as "FILE",
  pages_per_week as "-w --pages-per-week",
  switch_cost as "-s --switch-cost",
  look_up as "-l --look-up"
}

type Effort = Int where 1 <= it <= 100

// This takes a few seconds.
const work_per_round = 300_000_000

const missed_goal_code: u8 = 1
const bad_input_code: u8 = 2
const lost_output_code: u8 = 3
const closed_pipe_code: u8 = 141

fn report_error(exit_code: u8, message: Str) -> u8 {
  io.report(exit_code, "reading-path: {system.unquoted_line(message)}")
}

// Returns the error, if the list couldn't be written in full.
fn write_list(text: Str) -> io.Error? {
  io.write_stdout(text) catch e { return e }
  none
}

// A warning that can't be written is dropped.
fn warn(warnings: [Text]) {
  for warning in warnings { io.print_error(warning) }
}

fn main() -> u8 {
  // The catalog is read from all of the input.
  claim before parse.read_catalog(bytes) { io.Reader.read_all returned bytes }

  // The search and the report get the catalog that was read, and the options that she gave.
  claim before count_ticks(written) { parse.read_catalog returned written }
  claim before Catalog.new(written, progress) {
    parse.read_catalog returned written and count_ticks returned progress
  }

  claim before allow_untaught(counted, length) {
    Catalog.new returned counted
      and any cli.read<Options>(_, _, _, _, _) returned options { length == options.look_up }
  }

  claim before plan.make_plan(catalog, switch_cost, work, rounds) {
    allow_untaught returned catalog and any cli.read<Options>(_, _, _, _, _) returned options {
      switch_cost == options.switch_cost and work == work_per_round and rounds == options.effort
    }
  }

  claim before report.describe(catalog, chosen, _, weekly_pages) {
    plan.make_plan(catalog, _, _) returned chosen
      and any cli.read<Options>(_, _, _, _, _) returned options {
        weekly_pages == options.pages_per_week
      }
  }

  // The list that's printed has no section that the file ticks.
  claim before report.describe(_, chosen, _, _) {
    any parse.read_catalog(_) returned written {
      every id in chosen.order {
        id >= written.sections.size or not written.sections[id].is_ticked
      }
    }
  }

  // Unless it exits with an error, it has printed that report and nothing else.
  claim if result <= missed_goal_code {
    any report.describe(catalog, _, _, _) returned text {
      io.printed() == text.bytes
        and (result == 0) == every goal in catalog.goals { gaps.is_reachable(catalog, goal) }
    }
  }

  // It only exits with an error if the options, the file or the output was at fault.
  claim result <= missed_goal_code
    or cli.read<Options> failed _
    or (result == bad_input_code
      and (io.reader_or_stdin failed _
        or io.Reader.read_all failed _
        or parse.read_catalog failed _))
    or ((result == lost_output_code or result == closed_pipe_code) and io.write_stdout failed _)

  // Every file that's read gets its warnings, and they come after the list.
  claim after parse.read_catalog(_) returned written {
    any find_warnings(given, _) returned warnings { given == written and warn(warnings) called }
  }

  // Those cover every tick that waits.
  claim before find_warnings(_, waiting) {
    any count_ticks(_) returned progress { waiting == progress.waiting.ticks }
  }

  claim before warn(_) { io.write_stdout called }

  options = cli.read<Options>("reading-path") catch e { return cli.report(e) }
  input = io.reader_or_stdin(options.file.path()).read_all() catch e {
    return report_error(bad_input_code, "{e}")
  }

  written = parse.read_catalog(input) catch mistake {
    place = if mistake.line is some(line) { "line {line}: " } else { "" }
    return report_error(bad_input_code, place + mistake.problem.message)
  }

  progress = count_ticks(written)
  warnings = find_warnings(written, progress.waiting.ticks)
  catalog = allow_untaught(Catalog(written, progress), options.look_up)
  chosen = plan.make_plan(catalog, options.switch_cost, work_per_round, options.effort)
  found = find_gaps_left(catalog, chosen.order)
  text = report.describe(catalog, chosen, found, options.pages_per_week)
  write_error = write_list(text)

  // She may have read part of the list, even if the rest was lost.
  warn(warnings)
  if write_error is some(e) {
    if e.reason is :closed { return closed_pipe_code }
    return report_error(lost_output_code, "the output is incomplete: {e}")
  }

  if found.any(gap => catalog.goals.has(gap.idea)) { missed_goal_code } else { 0 }
}
