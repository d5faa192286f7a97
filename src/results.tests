const header = "benchmark,nanoseconds\n"

fn read_in_chunks(file: [u8], chunk_size: Size = 4_096) -> Results {
  var at = 0
  read_file(() => {
    if at == file.size { return none }
    from = at
    at = min(at + chunk_size, file.size)
    some(copy file[from..at])
  })
}

test "a benchmark's rows give its fastest and slowest timings, however the file is cut up" {
  file = "{header}sort,105\n\"map<int, int>\",0.25\r\nsort,100\n\nsort,110\n"
  expect read_in_chunks(file, each(1, 2, 7, 4_096)) == Map.of_pairs([
    ("sort", Timings { fastest: 100, slowest: 110 }),
    ("map<int, int>", Timings { fastest: 0.25, slowest: 0.25 }),
  ])
}

test "columns are found by name, and others are ignored" {
  results = read_in_chunks("host,nanoseconds,benchmark\nm1,7,sort\n")
  expect results == Map.of_pairs([("sort", Timings { fastest: 7, slowest: 7 })])
}

test "a shard may have no benchmarks, but it needs the header" {
  expect read_in_chunks(header).is_empty()
  file = each("", "\n", "sort,100\n", "benchmark\n", "benchmark,seconds\nsort,1\n")
  expect read_in_chunks(file) fails error.Error { status: 400, .. }
}

test "one bad row refuses the file" {
  row = each(
    "sort,-1",
    "sort,NaN",
    "sort,1.1e2",
    "sort,",
    "sort,0.0001",
    "sort,86400000000000.001",
    "sort",
    "sort,1,2",
    ",1",
    "\"sort,1",
  )

  expect read_in_chunks("{header}hash,1\n{row}\n") fails error.Error { status: 400, .. }
}

test "a name may have 256 bytes" {
  expect read_in_chunks("{header}{"n".repeat(256)},1\n").size == 1
  name = "n".repeat(each(257, 10_000))
  expect read_in_chunks("{header}{name},1\n") fails error.Error { status: 400, .. }
}

test "a file with too many benchmarks is refused" {
  var file: Text = header
  for i in 0..max_benchmarks { file.add("b{i},1\n") }
  expect read_in_chunks(file + "b0,2\n").size == 50_000
  expect read_in_chunks(file + "extra,1\n") fails error.Error { status: 413, .. }
}

test "any bytes are read or refused as the caller's mistake" (rest: List<u8>) {
  _ = read_in_chunks(concat([header, rest, each("", "\n").bytes])) catch e {
    expect e.status == 400
    return
  }
}

// A name, and how a file writes it.
table Spelling | benchmark: Str    | cell: Str {
  plain        | "sort"            | "sort"
  accented     | "tri é"           | "tri é"
  quoted       | "map<int, \"a\">" | "\"map<int, \"\"a\"\">\""
  two_lines    | "a,1\nb"          | "\"a,1\nb\""
}

table Ending | text: Str {
  lf         | "\n"
  crlf       | "\r\n"
}

type Digits = Int where 0 <= it <= 999_999
data Line { name: Spelling, time: Digits, ending: Ending }

test "a file that's cut anywhere is refused, unless all that's left is whole rows" (
  lines: [Line; 4],
  is_name_last: Bool,
) {
  var file: Text = if is_name_last { "nanoseconds,benchmark\r\n" } else { header }
  var so_far = Results(), at_row_ends = Map.of_pairs([(file.size, Results())])
  for Line { name, time, ending } in lines {
    row = if is_name_last { "{time},{name.cell}" } else { "{name.cell},{time}" }
    file.add("{row}{ending.text}")
    timing = Nanoseconds.units(time * 1_000)
    add(edit so_far, name.benchmark, Timings { fastest: timing, slowest: timing })
    at_row_ends[file.size] = so_far
  }

  for size in 0..=file.size {
    left = file.bytes[..size]
    found = read_in_chunks(left, chunk_size: 7) catch e {
      expect e.status == 400 and not at_row_ends.has(size)
      expect left.ends_with("\n") or "{e}".contains("may have been cut off")
      continue
    }

    expect at_row_ends.get(size) == found
  }
}
