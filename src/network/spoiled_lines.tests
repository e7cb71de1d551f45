// Nothing that isn't a report is taken for one, and no run passes on a report that was spoiled
// (rule 2 of NOTES.md).
import ../board { Board }
import ../helpers { Draft }
import ../probes { ask, connect, port, read_until_quiet, with_server }

with probes

// A page chooses the path, some of the headers and the body. A path may be too long for a line.
type Method = post | put | get | options
data WebRequest { method: Method, has_long_path: Bool, is_lower_case: Bool, host_at: u8 }

fn WebRequest.head(self) -> Text {
  path = "/" + "x".repeat(if @has_long_path { 300 << 10 } else { 0 })
  var headers: List<Text> = ["Accept: 1 1", "Content-Type: text/plain"]
  headers.insert(@host_at % 3, "{if @is_lower_case { "host" } else { "Host" }}: 127.0.0.1:{port}")
  "{@method.name.upper_ascii()} {path} HTTP/1.1\r\n{headers.join("\r\n")}\r\n\r\n"
}

test "no part of an HTTP request is taken for a report" (request: WebRequest, body: List<Draft>) {
  lines = body.map(draft => "p{draft.probe} {draft.sequence} {draft.width}\n")
  with_server(() => {
    browser = connect()
    browser.add(request.head() + lines.join("")) catch _ {}  // It may be closed partway.
    _ = read_until_quiet(browser)
    expect Board.latest.is_empty()

    // A probe can still have any name.
    for name in ["Host", "POST"] { expect ask("{name} 1 1 5:1") == "accepted" }
  })
}

// Every bucket here is a glitch, in a run that has counted 1000:5.
table Word    | text: Str {
  name        | "b"
  verb        | "show"
  bad_name    | "b/c"
  one         | "1"
  seven       | "7"
  glitch      | "1060:1"
  huge_glitch | "1070:9223372036854775807"
  torn_glitch | "1060:"
}

type Words = List<Word> where 1 <= it.size <= 6

test "no run passes after a line that could have held a glitch, however it was spoiled" (
  words: Words,
  is_overlong: Bool,
) {
  line =
    words.map(word => copy word.text).join(" \t").pad_end(if is_overlong { 300_000 } else { 0 })
  with_server(() => {
    for sent in ["begin r", "begin s", "a 1 1 1000:5"] { _ = ask(sent) }
    answer = ask(line)
    is_lost = is_overlong
      or words.size >= 4 and answer.starts_with("refused ") and not answer.contains("merged counts")
    if is_lost {
      is_named = words[0] is :name | :verb | :one | :seven and not is_overlong
      expect Log.lines.size == 1
      expect Log.lines[0].contains(" probe {words[0].text} ") == is_named
    }

    // None of this undoes it, and a run that begins afterward has missed nothing.
    for probe in ["b", "show", "1", "7"] { _ = ask("forget {probe}") }
    for sent in ["bound 11", "begin later", "a 2 1 1000:5"] { _ = ask(sent) }
    expect ask("end later").starts_with("RUN later pass ")
    for run in ["r", "s"] {
      outcome = ask("end {run}")
      expect outcome.contains(" pass ") == (words.size < 4 and not is_overlong)
      expect outcome.ends_with(" missed=malformed") == is_lost
    }
  })
}

test "an overlong line is refused and missed, even if a disconnect cuts it off" {
  with_server(() => {
    expect ask("begin r") == "begun"
    probe = connect()
    probe.add("x".repeat(300_000))
    Net.shutdown(probe)
    expect read_until_quiet(probe) == "refused the line is too long\n"
    expect ask("end r").ends_with(" missed=malformed")
  })
}
