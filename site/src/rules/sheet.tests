import ./values { march }

fn reading_of(fresh: Str, dried: Str) -> Reading { Row { fresh, dried }.reading() }

fn sheet_with(rows: [(Str, Str)]) -> Sheet {
  Sheet { day: march(1), rows: rows.map(((fresh, dried)) => Row { fresh, dried }) }
}

test "weights are read as people type them" {
  expected = Reading.weighed(Fruit { fresh: 20, dried: 0.5 })
  for (fresh, dried) in [("20", "0.5"), (" 20.00 ", "0,50"), ("20.", ".5")] {
    expect reading_of(fresh, dried) == expected
  }
}

test "what isn't a weight is refused, and never rounded" {
  for typed in [
    "0", "-4", "4g", "4.567", "1,200", "4.5.6", "5000.01", "99999999999999999999", ".",
  ] {
    expect reading_of(typed, "1") == :unreadable(:fresh)
    expect reading_of("20", typed) == :unreadable(:dried)
  }
}

test "a dried weight above the fresh one stops the whole sheet" {
  expect reading_of("20", "20.01") == :dried_above_fresh
  expect sheet_with([("20", "5"), ("20", "20.01")]).to_sample() fails :unfinished_row(1)
}

test "blank rows are passed over, but half-filled ones aren't" {
  expect sheet_with([("20", "5"), (" ", ""), ("20", "4")]).to_sample().fruits.size == 2
  expect sheet_with([("20", "5"), ("20", "")]).to_sample() fails :unfinished_row(1)
  expect sheet_with([("", "5")]).to_sample() fails :unfinished_row(0)
  expect sheet_with([("", "")]).to_sample() fails :no_fruit
}

test "a sheet needs a believable day, and has room for a hundred fruit" {
  full = Sheet { day: march(1), rows: List.filled(100, Row { fresh: "20", dried: "5" }) }
  expect full.to_sample().average() == 25.0
  expect Sheet { ..full, rows: full.rows + [full.rows[0]] }.to_sample() fails :too_much_fruit
  expect Sheet { ..full, day: none }.to_sample() fails :no_day
  expect Sheet { ..full, day: Date.of(27, 3, 1) }.to_sample() fails :no_day
}

test "a pasted block lands cell by cell, up to the hundredth fruit" {
  var sheet = sheet_with([("20", "5"), ("30", "7")])
  block: List<List<Text>> = List.filled_by(99, i => ["{100 + i}", "{i + 1}"])
  expect not sheet.paste(2, :fresh, block)
  expect sheet.paste(1, :fresh, block)
  expect sheet.rows
    == [Row { fresh: "20", dried: "5" }] + block.map(line => Row { fresh: line[0], dried: line[1] })
}

test "a sample that's opened for correction reads back unchanged" (sample: Sample) {
  expect sheet_of(sample).to_sample() == sample
}
