import ./scroll { Roll }

fn mean_density(page: Page, left: Int, top: Int, width: Int, height: Int) -> Int {
  var total = 0
  for y in top..top + height {
    for x in left..left + width { total += page.at(x, y) }
  }

  total / (width * height)
}

test "the page stays on the sheet, from the top of a tall scroll to its bottom" {
  page = unroll(Roll(64, 200, each(1, 2)).written([]))
  expect page.height == 200

  // The darkest blotch averages 978, and sampling across the grid can take a tenth off that.
  for y in 3..197 {
    for x in 3..page.width - 3 { expect page.at(x, y) > 880 }
  }
}

test "a letter comes out upright and not mirrored, whichever way the scroll is rolled" {
  roll = Roll(64, 30, u64(each(1..=6)))
  (inked, blank) = (unroll(roll.written(['L'])), unroll(roll.written([])))

  // Each is a patch of the letter's cell, whose left edge is near column 12.
  [stem, foot, upper_right] = [(10, 8, 6, 10), (16, 20, 4, 2), (17, 8, 6, 10)].map(patch => {
    (left, top, width, height) = patch
    mean_density(inked, left, top, width, height) - mean_density(blank, left, top, width, height)
  }) else panic("there are three patches")

  expect stem > 30
  expect foot > 100
  expect upper_right.abs() < 10
}
