import ./sample_cells { cells_of }

// Two lines to a column. In the second column, the first has three cells and the second has one.
fn sheet() -> List<List<Cell>> {
  [cells_of("A EB _ _YXVKLMN _ _ _ _ _ _ _ _ C   G H I"), cells_of("D _ _ _ _ _ _ _ _ _ _ E F   J")]
}

fn verdict_at(column: Int, line: Int, cell: Int, text: Str) -> Text {
  signs = text.bytes.map(sign => Letter(sign))
  Proposal { start: Place { column, line, cell }, signs }.verdict(sheet()).message()
}

test verdict_at {
  1, 1, 1, "A"     => "sure"
  1, 1, 3, " "     => "sure"
  1, 1, 1, "AE  "  => "best fit"
  1, 1, 1, "AB  "  => "possible"
  1, 1, 4, "N"     => "possible"  // An entry only counts this one.
  1, 1, 1, "BBBZ " => "doesn't fit at 1.1.1 1.1.3 1.1.4"
  1, 1, 13, "CD"   => "sure"
  1, 2, 12, "EFGH" => "sure"
  1, 2, 13, "XXH"  => "doesn't fit at 1.2.13 2.1.1"
  2, 1, 3, "I"     => "sure"
  2, 2, 1, "J"     => "sure"
  2, 1, 3, "IJ"    => "off the sheet"
  2, 1, 3, "XX"    => "off the sheet"
  2, 2, 2, " "     => "off the sheet"
  1, 3, 1, "G"     => "off the sheet"
  3, 1, 1, " "     => "off the sheet"
}
