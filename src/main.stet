// one-cause [--since DATE]
//
// Lists a repairs desk's open requests, most urgent first.
import cli
import io
import time
import ./desk
import ./report

const default_history: Duration = 24h * 90

const exit_needs_checking: u8 = 1
const exit_bad_setting: u8 = 2
const exit_no_list: u8 = 3

// Suggests joint inspections for repair requests that probably have one cause. REPAIRS_URL says
// where the requests are.
data Options {
  since: time.Date?,  // consider repairs from this day on (default: 90 days ago)
}

Options is cli.Cli { since as "--since DATE" }

fn main() -> u8 {
  options = cli.read<Options>("one-cause") catch e { return cli.report(e) }
  repairs_desk = desk.from_settings() catch e {
    return io.report(exit_bad_setting, "one-cause: {e}")
  }

  since = options.since?.start_of_day() else (Clock.now() - default_history)
  backlog = repairs_desk.backlog(since) catch e {
    return io.report(exit_no_list, "one-cause: can't get the requests: {e}")
  }

  io.write_stdout(report.as_text(backlog)) catch e {
    return io.report(exit_no_list, "one-cause: output was lost: {e}")
  }

  if backlog.unreadable.is_empty() { 0 } else { exit_needs_checking }
}
