// jitter --listen HOST:PORT --bound PS [--every DURATION] [--silence DURATION]
import cli
import io
import net
import serving
import sockets
import ./board { Board, Runs }
import ./capacity
import ./dispatch
import ./ending
import ./histogram { Picoseconds }
import ./monitor { Monitor }
import ./notices { NoticeQueue, Notices }
import ./printer
import ./probes
import ./run_table { RunTable }
import ./stopping

// No report, forgetting or bound reaches the monitor without its effect on the alarm being noted,
// no change is made up, and only the printer takes the notices away.
claim never uses Board.submit except [board.submit]
claim never uses Board.forget except [board.forget]
claim never uses Board.set_bound except [board.set_bound]

claim never uses Notices.push except [board.submit, board.forget, board.set_bound, board.finish_run]

claim never uses Notices.take_all except [printer.run, printer.finish]

// The runs hear of just what the monitor does, and none ends without its result being noted.
claim never uses Runs.record except [board.submit]
claim never uses Runs.lose_report except [dispatch.lose_report]
claim never uses Runs.forget except [board.forget]
claim never uses Runs.set_bound except [board.set_bound]
claim never uses Runs.begin except [board.begin_run]
claim never uses Runs.end except [board.end_run]
claim never uses Runs.finish except [board.finish_run]

// Every report, forgetting, new bound and run comes from a line that was sent.
claim never uses board.submit except [dispatch.handle_line]
claim never uses board.forget except [dispatch.handle_line]
claim never uses board.set_bound except [dispatch.handle_line]
claim never uses board.begin_run except [dispatch.handle_line]
claim never uses board.end_run except [dispatch.handle_line, ending.finish_all_runs]

claim never uses board.finish_run except [
  ending.finish_when_caught_up,
  ending.finish_without_waiting,
  ending.finish_all_runs,
]

claim never uses ending.finish_all_runs except [probes.serve]
claim never uses ending.finish_when_caught_up except [probes.respond]

// Merges the period histograms that clock probes report, and raises an alarm on jitter.
data Options {
  listen: net.Address,  // where probes connect
  bound: Picoseconds,  // the widest span that doesn't raise the alarm or fail a run, in picoseconds
  interval: Interval = 2s,  // how often to print a summary
  silence: Interval = 30s,  // how long a run, or a probe during one, may go without a period
}

type Interval = Duration where it > 0s, "has to be more than 0s"

Options is cli.Cli {
  listen as "--listen HOST:PORT",
  bound as "--bound PS",
  interval as "--every DURATION",
  silence as "--silence DURATION"
}

// This is longer than the 2 s that the runs may wait, and the 5 s that the last write may take.
const grace = 10s

// Runs until it's canceled, and returns the exit code. If it passed a failure on after a signal,
// the program would end by that signal instead.
fn watch(listener: net.Conn, options: Options) -> u8 {
  claim (result == 0) == (RunTable.have_all_passed returned true)

  max_connections = capacity.of_process()
  with Board = Monitor(options.bound),
      Runs = RunTable(options.bound, options.silence),
      Notices = NoticeQueue() {
    {
      // The runs end first. The printer may take seconds to stop, which mustn't count as silence.
      stopping.keep_running(
        () => printer.run(options.interval),
        () => probes.serve(listener, max_connections),
      )
      printer.finish()
    } catch e {
      return io.report(3, "jitter: output was lost: {e}")
    }

    if Runs.have_all_passed() { 0 } else { 1 }
  }
}

fn main() -> u8 {
  options = cli.read<Options>("jitter") catch e { return cli.report(e) }

  // From here on, a log that nobody reads loses lines, and doesn't hold up the probes.
  _serving = serving.begin()
  listener = net.listen(options.listen.host, options.listen.port) catch e {
    return io.report(2, "jitter: {e}")
  }

  port = net.LocalPort.of_conn(listener) else panic("a TCP listener has a port")
  Log.line("listening on {options.listen.line_with_port(port)}")
  (exit_code, _) = sockets.until_signal([:int, :term, :hup], grace, () => watch(listener, options))
  exit_code
}
