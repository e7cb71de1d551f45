// What probes and the monitor say to each other. A report is one line, and so is its answer:
//
//     PROBE SEQUENCE WIDTH EDGE:COUNT EDGE:COUNT ...
//
// So is each of an engineer's commands:
//
//     forget PROBE
//     begin RUN
//     show RUN
//     end RUN
//     bound PS
must not panic

import big { Nat }
import ./histogram { Count, Histogram, Picoseconds, Width }
import ./monitor { Receipt, Report }
import ./outcome { Outcome }
import ./reading { Source }
import ./run_table { BeginRefusal }

// This is a quota on memory, since every unprinted change of the alarm holds a name.
const max_name_bytes = 100

const name_characters =
  ascii_set_where(c => c is 'a'..='z' | 'A'..='Z' | '0'..='9' | '.' | '_' | '-')

pub table Malformed | message: Str {
  too_long          | "the line is too long"
  incomplete        | "expected PROBE SEQUENCE WIDTH EDGE:COUNT ..."
  bad_name          | "a name has to be up to 100 letters, digits, dots, underscores and hyphens"
  bad_sequence      | "the sequence number has to be from 0 to 2^63 - 1"
  bad_width         | "the width has to be from 1 to 2^63 - 1"
  bad_bucket        | "a bucket has to be EDGE:COUNT, each from 0 to 2^63 - 1"
  misaligned_edge   | "an edge isn't a multiple of the width"
  repeated_edge     | "a bucket is listed twice"
  too_many_periods  | "the counts add up to more than 2^63 - 1"
  bad_bound         | "the bound has to be from 0 to 2^63 - 1"
}

pub fn parse_report(line: [u8]) -> Report {
  spec listed = line.words().remaining()
  claim if succeeds {
    listed.size >= 3
      and result.probe.bytes == listed[0]
      and listed[1].parse_digits(10) == some(result.sequence)
      and listed[2].parse_digits(10) == some(result.histogram.width)
      and has_just_these(result.histogram, listed[3..])
  }

  claim if succeeds { is_safe_to_print(result.probe) }

  words = line.words().list()
  [name, sequence_digits, width_digits, ..] = words else fail Malformed.incomplete
  probe = parse_name(name) else fail Malformed.bad_name
  sequence = parse_number(sequence_digits) else fail Malformed.bad_sequence
  width = parse_width(width_digits) else fail Malformed.bad_width
  Report { probe, sequence, histogram: parse_histogram(width, words[3..]) }
}

// The probe that a malformed line seems to be from.
pub fn parse_probe(line: [u8]) -> Str? { parse_name(try line.words().first()) }

// Whether a run's end has to wait for this line. Three words make a report with no periods, which
// still counts in a run, and can leave its probe silent there.
pub fn may_be_report(line: [u8]) -> Bool { line.words().count() >= 3 }

// Whether the runs have missed this line if it's malformed. It takes four words to give a bucket.
pub fn could_hide_glitch(line: [u8]) -> Bool {
  claim result == (line.words().remaining().size >= 4)

  line.words().list().size >= 4
}

pub type Command =
  | forget(probe: Text)
  | begin(run: Text)
  | show(run: Text)
  | end(run: Text)
  | bound(Picoseconds)

// Returns none for a line that isn't a command.
pub fn parse_command(line: [u8]) -> Command? {
  spec listed = line.words().remaining()
  claim (listed.size == 2 and is_verb(listed[0])) == (fails or result is not none)
  claim if succeeds {
    if result is some(command) { is_written_as(command, listed[0], listed[1]) }
  }

  var words = line.words()
  (some(verb), some(operand), none) = (words.next(), words.next(), words.next()) else return none
  match verb {
    "forget" => :forget(parse_name(operand) else fail Malformed.bad_name)
    "begin" => :begin(parse_name(operand) else fail Malformed.bad_name)
    "show" => :show(parse_name(operand) else fail Malformed.bad_name)
    "end" => :end(parse_name(operand) else fail Malformed.bad_name)
    "bound" => :bound(parse_number(operand) else fail Malformed.bad_bound)
    else => none
  }
}

spec fn is_verb(word: [u8]) -> Bool { word is "forget" | "begin" | "show" | "end" | "bound" }

spec fn is_written_as(command: Command, verb: [u8], operand: [u8]) -> Bool {
  match command {
    :forget(name) => verb == "forget".bytes and name.bytes == operand and is_safe_to_print(name)
    :begin(name) => verb == "begin".bytes and name.bytes == operand and is_safe_to_print(name)
    :show(name) => verb == "show".bytes and name.bytes == operand and is_safe_to_print(name)
    :end(name) => verb == "end".bytes and name.bytes == operand and is_safe_to_print(name)
    :bound(bound) => verb == "bound".bytes and operand.parse_digits(10) == some(bound)
  }
}

// A name can't forge a line or a field of the output, or send codes to a terminal.
spec fn is_safe_to_print(name: Str) -> Bool {
  every c in name.bytes { '!' <= c <= '~' and c != '=' }
}

// Whether each bucket is counted just as it's listed, and no other is.
spec fn has_just_these(histogram: Histogram, words: [[u8]]) -> Bool {
  (every word in words {
    parse_bucket(word) is some((edge, count)) and histogram.count_at(edge) == count
  }) and every edge: Int { histogram.count_at(edge) == 0 or lists_edge(words, edge) }
}

spec fn lists_edge(words: [[u8]], edge: Int) -> Bool {
  any word in words { parse_bucket(word) is some((listed, _)) and listed == edge }
}

fn parse_histogram(width: Width, words: [[u8]]) -> Histogram {
  claim if succeeds { result.width == width and has_just_these(result, words) }

  var histogram = Histogram(width), listed = Set<Picoseconds>()
  for at, word in words {
    invariant every done in words[..at] {
      parse_bucket(done) is some((edge, count))
        and listed.has(edge)
        and histogram.count_at(edge) == count
    }

    invariant every edge: Picoseconds { histogram.count_at(edge) == 0 or listed.has(edge) }
    invariant every edge in listed { lists_edge(words[..at], edge) }

    (edge, count) = parse_bucket(word) else fail Malformed.bad_bucket
    if edge % width != 0 { fail Malformed.misaligned_edge }
    if not listed.add(edge) { fail Malformed.repeated_edge }
    if not histogram.has_room_for(count) { fail Malformed.too_many_periods }
    histogram.record(edge, count)
  }

  histogram
}

fn parse_name(word: [u8]) -> Str? {
  if word.size > max_name_bytes { return none }
  if word.all(c => name_characters.has(c)) { word.utf8() } else { none }
}

fn parse_number(word: [u8]) -> Count? { Count.of(try word.parse_digits(10)) }

fn parse_width(word: [u8]) -> Width? { Width.of(try parse_number(word)) }

fn parse_bucket(word: [u8]) -> (Picoseconds, Count)? {
  claim if result is some((edge, count)) {
    any colon in 0..word.size {
      word[colon] == ':'
        and word[..colon].parse_digits(10) == some(edge)
        and word[colon + 1..].parse_digits(10) == some(count)
    }
  }

  (edge, count) = word.cut(':')
  (try parse_number(edge), try parse_number(try count))
}

pub fn answer(receipt: Receipt) -> Text {
  match receipt {
    :accepted => "accepted"
    :duplicate => "duplicate"
    :late(latest) => "late {latest}"
    :refused(reason) => refusal(reason.message)
  }
}

pub fn forget_answer(was_held: Bool) -> Text {
  if was_held { "forgotten" } else { "unknown" }
}

pub fn begin_answer(refused: BeginRefusal?) -> Text {
  if refused is some(reason) { refusal(reason.message) } else { "begun" }
}

pub fn bound_answer(was: Picoseconds) -> Text { "was {was}" }

pub fn outcome_answer(found: Outcome?) -> Text {
  if found is some(outcome) { describe_outcome(outcome) } else { "unknown" }
}

pub fn refusal(reason: Str) -> Text { "refused {reason}" }

// This is both the answer to `show` or `end`, and the line that's printed for a run.
pub fn describe_outcome(outcome: Outcome) -> Text {
  var line = "RUN {outcome.name} {outcome.verdict.word}"
  line.add(" reports={outcome.reports} periods={outcome.periods}")
  if outcome.statistics is some(statistics) {
    line.add(" mean={three_decimals(statistics.mean)} rms={three_decimals(statistics.rms)}")
  }

  if outcome.extremes is some(extremes) {
    spread = extremes.spread
    line.add(" min_from={describe_source(extremes.min_from)}")
    line.add(" max_from={describe_source(extremes.max_from)}")
    line.add(" min={spread.min} max={spread.max} span={spread.span()}")
  }

  line.add(" bound={outcome.bound}")
  if not outcome.missed.is_empty() {
    line.add(" missed={outcome.missed.map(miss => copy miss.name).join(",")}")
  }

  if not outcome.silent.is_empty() { line.add(" silent={outcome.silent.join(",")}") }
  line
}

fn describe_source(source: Source) -> Text { "{source.probe}:{source.sequence}" }

fn three_decimals(thousandths: Nat) -> Text {
  digits = thousandths.decimal().pad_start(4, '0')
  "{digits.first_bytes(digits.size - 3)}.{digits.last_bytes(3)}"
}
