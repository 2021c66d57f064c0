import ./sample_cells { transcript_of }

test "just a tenth of the cells in doubt gets no warning, and any more does" {
  expect for_cells(transcript_of(["EF A _ _ _", "_ _ _ _ _"])) == []
  expect for_cells(transcript_of(["EF A _ _ _", "_ _ _ _"])) == [:many_doubts(1, 9)]
  expect for_cells(transcript_of(["_Y _", "A OQG"])) == [:many_doubts(2, 4)]
  expect for_cells(transcript_of([])) == [] and for_cells(transcript_of([""])) == []
}
