// one-cause [--since DATE] [--results] [--wait TIME] [--max-pages N]
//
// Lists a repairs desk's open requests, most urgent first, and groups those that probably have
// one cause into joint inspections.

// A panic would cost the desk its whole list, emergencies included.
must not panic

import cli
import io
import time
import ./desk
import ./findings { Findings }
import ./lines
import ./registry
import ./report
import ./surveys

const default_history: Duration = 24h * 90

const exit_needs_checking: u8 = 1
const exit_bad_setting: u8 = 2
const exit_no_list: u8 = 3

// Suggests joint inspections for repair requests that probably have one cause. REPAIRS_URL says
// where the requests are, and LAYOUTS_URL where the buildings' layouts are.
data Options {
  since: time.Date?,                   // consider repairs from this day on (default: 90 days ago)
  results: Bool,                       // use what earlier inspections found
  wait: Duration = 2m,                 // go on without layouts and results that take longer
  max_pages: desk.PageCount = 10_000,  // give up on a desk that has more pages than this
}

Options is cli.Cli {
  since as "--since DATE", wait as "--wait TIME", max_pages as "--max-pages N"
}

fn main() -> u8 {
  // Unless the exit code says otherwise, it has printed the whole list for what the desk sent.
  claim if result <= exit_needs_checking {
    after cli.read<Options>(_, _, _, _, _) returned _ {
      any desk.Desk.backlog(_, _, _, _) returned sent {
        any report.lines_of(_) returned listed {
          report.is_whole_list(listed, sent) and io.printed() == lines.as_text(listed).bytes
        }
      }
    }
  }

  options = cli.read<Options>("one-cause") catch e { return cli.report(e) }
  (repairs_desk, layout_registry) = (desk.from_settings(), registry.from_settings()) catch e {
    return io.report(exit_bad_setting, "one-cause: {e}")
  }

  since = options.since?.start_of_day() else (Clock.now() - default_history)
  backlog = repairs_desk.backlog(since, options.max_pages, options.wait) catch e {
    return io.report(exit_no_list, "one-cause: can't get the requests: {e}")
  }

  buildings = findings.affected_buildings(backlog)
  results_desk = if options.results { some(repairs_desk) } else { none }
  survey = surveys.fetch(layout_registry, results_desk, buildings, options.wait, since)

  found = Findings.of(backlog, survey, since)
  io.write_stdout(lines.as_text(report.lines_of(found))) catch e {
    return io.report(exit_no_list, "one-cause: output was lost: {e}")
  }

  if found.needs_checking() { exit_needs_checking } else { 0 }
}
