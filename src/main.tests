// How the monitor starts and stops, and its exit codes. The other tests that run the real main are
// in end_to_end/.
import unix
import server/scenarios { run_command }
import ./end_to_end/harness { play, printed, send, steady_figures, with_monitor }

test "a bad option or a port that's taken exits with 2" with scenarios {
  with_monitor(_ => {
    expect run_command("--listen 127.0.0.1:8091").exit_code == 2
    expect run_command("--listen 127.0.0.1:8091 --bound=-1").exit_code == 2
    expect run_command("--listen 127.0.0.1:8091 --bound 1 --every 0s").exit_code == 2
    expect run_command("--listen 127.0.0.1:8091 --bound 1 --silence 0s").exit_code == 2
    expect run_command("--listen 127.0.0.1:8090 --bound 10").exit_code == 2
  })
}

test "a signal ends the monitor with a last summary, while a probe is connected" with scenarios {
  signal = each(unix.SignalKind.int, :term, :hup)
  with_monitor(process => {
    expect send("a", "a 1 5 100:3") == "accepted"
    process.signal(signal)
    expect process.wait_for_exit(1s) == 0
    expect printed(process) == [
      "probes=1 periods=3 width=5 p0.1=100 p1=100 p50=100 p99=100 p99.9=100 "
        + "min=100 max=104 span=4 bound=10 alarm=clear",
    ]
  })
}

test "only a run that ends sets the exit code, and a probe may share its name" with scenarios {
  (answers, _) = play(["begin a", "show a", "a 1 1 5:1", "forget a", "end b"], exit_code: 0)
  expect answers[1] == "RUN a incomplete reports=0 periods=0 bound=10"
  expect answers[2..] == ["accepted", "forgotten", "unknown"]
}

test "the monitor exits with 3 when its output is closed" with scenarios {
  with_monitor(process => {
    process.close_output()
    expect process.wait_for_exit(5s) == 3
  })
}

test "lost output ends the open runs, with no signal" with scenarios {
  with_monitor("--every 2s", process => {
    expect send("a", "begin r") == "begun"
    expect send("a", "a 1 1 1000:5") == "accepted"
    process.close_output()
    expect process.wait_for_exit(2s) == 3
    log = process.stderr()
    expect log.lines().last_items(2)[0] == "RUN r pass {steady_figures(1)}"
    expect log.lines().last_items(2)[1].starts_with("jitter: output was lost: ")
  })
}

test "lost output comes before a run that didn't pass" with scenarios {
  with_monitor(process => {
    expect send("a", "begin r") == "begun"
    expect send("a", "end r") == "RUN r incomplete reports=0 periods=0 bound=10"
    process.close_output()
    process.signal(:term)
    expect process.wait_for_exit(5s) == 3
  })
}
