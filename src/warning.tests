import ./sample_cells { cells_of }

test "just a tenth of the cells in doubt gets no warning, and any more does" {
  expect for_cells([cells_of("EF A _ _ _"), cells_of("_ _ _ _ _")]) == []
  expect for_cells([cells_of("EF A _ _ _"), cells_of("_ _ _ _")]) == [:many_doubts(1, 9)]
  expect for_cells([cells_of("_Y _"), cells_of("A OQG")]) == [:many_doubts(2, 4)]
  expect for_cells([]) == [] and for_cells([[]]) == []
}
