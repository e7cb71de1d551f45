// The tests in this folder run the real main on a simulated machine. These are their helpers.
import server/scenarios { HostProcess, start_command, wait, write_bytes, write_bytes_until }
import ../main

pub fn with_monitor(options: Str = "", bound: Int = 10, scene: fn(HostProcess)) {
  scenarios.run(main.main, autostart: false, () => {
    process = start_command("--listen 127.0.0.1:8090 --bound {bound} {options}")
    wait(10ms)
    scene(process)
  })
}

// Sends a line on the connection with this name, and returns the answer.
pub fn send(connection: Str, line: Str) -> Text {
  reply = write_bytes_until(connection, "{line}\n", 1s, so_far => so_far.bytes().ends_with("\n"))
  copy reply.bytes().utf8_lossy().trim_suffix("\n")
}

pub fn is_closed(connection: Str) -> Bool { write_bytes(connection, "", 10ms).is_closed() }

// Sends SIGTERM, and returns the exit code unless the monitor takes over a second to exit.
pub fn stop(process: HostProcess) -> Int? {
  process.signal(:term)
  process.wait_for_exit(1s)
}

// Returns what has been printed, without the time that begins each line.
pub fn printed(process: HostProcess) -> List<Text> {
  process.stdout().lines().map(line => copy (line.cut(' ').1 else panic("a line has a time")))
}

// Sends the lines to a fresh monitor, and stops it. Returns their answers, and all that it printed.
pub fn play(lines: [Str], bound: Int = 10, exit_code: Int = 0) -> (List<Text>, List<Text>) {
  var answers = List<Text>(), output = List<Text>()
  with_monitor("--every 1h", bound, process => {
    answers = lines.map(line => send("a", line))
    expect stop(process) == exit_code
    output = printed(process)
  })

  (answers, output)
}

// The figures of a run that has counted only a's reports 1 to `reports`, each of 1000:5.
pub fn steady_figures(reports: Int) -> Text {
  "reports={reports} periods={5 * reports} mean=1000.000 rms=0.000 min_from=a:1 max_from=a:1 "
    + "min=1000 max=1000 span=0 bound=10"
}
