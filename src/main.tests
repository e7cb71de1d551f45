// These tests run the real main on a simulated machine.
import server/scenarios {
  HostProcess, close, run_command, start_command, wait, write_bytes, write_bytes_until,
}

const arguments = "--listen 127.0.0.1:8090 --bound 10"

fn with_monitor(scene: fn(HostProcess)) {
  scenarios.run(main, autostart: false, () => {
    process = start_command(arguments)
    wait(10ms)
    scene(process)
  })
}

// Sends a line on the connection with this name, and returns the answer.
fn send(connection: Str, line: Str) -> Text {
  reply = write_bytes_until(connection, "{line}\n", 1s, so_far => so_far.bytes().ends_with("\n"))
  copy reply.bytes().utf8_lossy().trim_suffix("\n")
}

test "a probe is known by its name, on any connection" with scenarios {
  with_monitor(_ => {
    expect send("first", "a 2 1 100:5") == "accepted"
    close("first")
    expect send("second", "a 2 1 100:5") == "duplicate"
    expect send("second", "a 1 1 100:9") == "late 2"
    expect send("second", "b 1 1 100:9\r") == "accepted"
  })
}

test "a bad line is refused and logged, and a blank one is skipped" with scenarios {
  with_monitor(process => {
    expect send("a", "a 1 4 10:1") == "refused an edge isn't a multiple of the width"
    expect send("a", "\n \na 1 4 12:1") == "accepted"
    expect process.stderr().contains("an edge isn't a multiple of the width")
  })
}

test "half a report holds nobody up, and isn't counted when its probe dies" with scenarios {
  with_monitor(_ => {
    _ = write_bytes("a", "a 1 1 100:1", 10ms)
    expect send("b", "b 1 1 100:1") == "accepted"
    close("a")
    expect send("a", "a 1 1 100:12") == "accepted"
  })
}

test "a line over 256 KiB with its newline is refused, and the next one is read" with scenarios {
  with_monitor(_ => {
    expect send("a", "a 1 1".pad_end((256 << 10) - 1)) == "accepted"
    expect send("a", "a 2 1".pad_end(256 << 10)) == "refused the line is too long"
    expect send("a", "a 2 1") == "accepted"
  })
}

test "a connection that's silent for ten minutes is closed" with scenarios {
  with_monitor(_ => {
    expect send("a", "a 1 1") == "accepted"
    wait(9m)
    expect not write_bytes("a", "", 10ms).is_closed()
    wait(2m)
    expect write_bytes("a", "", 10ms).is_closed()
  })
}

test "a bad option or a port that's taken exits with 2" with scenarios {
  with_monitor(_ => {
    expect run_command("--listen 127.0.0.1:8091").exit_code == 2
    expect run_command("--listen 127.0.0.1:8091 --bound=-1").exit_code == 2
    expect run_command(arguments).exit_code == 2
  })
}
