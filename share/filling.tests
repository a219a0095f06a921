import ./wording { offering_quotes }

// Returns a notice of three lines.
fn entry(id: Text, section: Section) -> Entry {
  wording = offering_quotes(section, "Name", "One.\nTwo.", [])
  Entry { id, revision: 1, wording, standing: :waiting }
}

test "notices are shared out by section, filling each column in turn" {
  // A column of two of one section takes 2 + 3 + 1 + 3 lines, and one of three takes 13.
  entries =
    [entry("d1", :deaths), entry("b", :births)] + ["d2", "d3", "d4"].map(id => entry(id, :deaths))
  (size, expected) = each(
    (PageSize { columns: 3, depth: 14 }, "b0 d10 d20 d31 d41"),
    (PageSize { columns: 3, depth: 13 }, "b0 d10 d21 d31 d41"),
    (PageSize { columns: 2, depth: 10 }, "b0 d10 d21 d31 d41"),
    (PageSize { columns: 1, depth: 10 }, "b0 d10 d20 d30 d40"),
  )
  expect share_out(entries, size).map(((id, place)) => "{id}{place.column}").join(" ") == expected
}

test "a notice that's deeper than a column has one to itself, even the first" {
  (deep, short) = (Length { section: :deaths, lines: 9 }, Length { section: :deaths, lines: 2 })
  expect fill([deep, short, deep], 3, 10) == some([0, 1, 2])
  expect fill([deep, short, deep], 2, 10) is none
}
