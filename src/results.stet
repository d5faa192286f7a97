// Benchmarks' timings, and the results file that they're read from.
import csv
import error
import streams

// The most different benchmarks that a file may list, and that a run may have if it's to be
// compared. A run is compared in memory.
pub const max_benchmarks = 50_000

pub type Name = Text where 1 <= it.size <= 256

// The places are for microbenchmarks, which can take less than a nanosecond.
pub type Nanoseconds = Decimal(3)

pub type Timing = Nanoseconds where 0 <= it <= 86_400_000_000_000  // a day

// What's kept of a benchmark's timings. Noise only ever adds time, so the fastest is taken as the
// benchmark's time.
pub data Timings { fastest: Timing, slowest: Timing } where fastest <= slowest

pub fn Timings.spread(self) -> Nanoseconds { @slowest - @fastest }

pub type Results = Map<Name, Timings>

// What's kept of two lots of timings for one benchmark, either of which may be missing.
pub spec fn pooled(some_timings: Timings?, more_timings: Timings?) -> Timings? {
  a = some_timings else return more_timings
  b = more_timings else return a
  Timings { fastest: min(a.fastest, b.fastest), slowest: max(a.slowest, b.slowest) }
}

// Adds timings for a benchmark, which may have some already.
pub fn add(edit results: Results, name: Name, timings: Timings) {
  claim results.get(name) == pooled((old results).get(name), timings)
  claim every other: Name {
    other == name or results.get(other) == (old results).get(other)
  }

  earlier = results.get(name) else timings
  results[name] = Timings {
    fastest: min(earlier.fastest, timings.fastest),
    slowest: max(earlier.slowest, timings.slowest),
  }
}

pub fn add_all(edit results: Results, more: Results) {
  claim every name: Name {
    results.get(name) == pooled((old results).get(name), more.get(name))
  }

  for name, timings in more { add(edit results, name, timings) }
}

const max_line_bytes = 8_192

data Row is csv.Csv { benchmark: Name, nanoseconds: Timing }

// Reads a results file as it arrives. It's CSV, with a row for each time that a benchmark was run.
pub fn read_file(source: fn() -> List<u8>? fails error.Error) -> Results {
  var lines = streams.LineReader.new_fail_fast(max_line_bytes), rows = csv.named_line_reader(',')
  var results = Results()
  rows.max_row_bytes = max_line_bytes
  loop {
    has_line = lines.next(source) catch streams.LineTooLong(_) {
      fail error.bad_request("a line of the results has over {max_line_bytes} bytes")
    }

    // This comes before the row is read, since a part of a timing looks like a smaller one.
    is_cut_off = if has_line { not lines.line_with_ending().ends_with("\n") } else { lines.at == 0 }
    error.check(not is_cut_off, "the results may have been cut off, and must end in a line break")

    match if has_line { rows.add_line(lines.line_with_ending()) } else { rows.end() } {
      :row => add_row(edit results, rows.decode<Row>() catch e { fail e.error() })
      :need_input => {}
      :invalid(kind) => fail error.bad_request("line {rows.line} of the results isn't CSV: {kind}")
    }

    if not has_line { break }
  }

  // A machine that failed may send a blank file, which mustn't count as a shard with no benchmarks.
  has_header = rows.names.has("benchmark") and rows.names.has("nanoseconds")
  error.check(has_header, "the results need the columns benchmark and nanoseconds")
  results
}

fn add_row(edit results: Results, row: Row) {
  add(edit results, row.benchmark, Timings { fastest: row.nanoseconds, slowest: row.nanoseconds })
  if results.size > max_benchmarks {
    fail error.new(
      413,
      "a file may list {max_benchmarks} benchmarks at most",
      code: "too_many_benchmarks",
    )
  }
}
