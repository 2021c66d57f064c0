// Why a column's taps give the matrix's sums.
part of passes

// Where a tap of the column from (x, y) down falls.
spec fn Subset.position(self, tap: Int, x: Int, y: Int) -> Int {
  require 0 <= tap < vector_taps

  @origins[tap] + @cosines[tap] * x + @sines[tap] * y
}

// Whether these are the taps of the column from (x, y) down.
spec fn Column.is_at(self, subset: Subset, x: Int, y: Int) -> Bool {
  every tap in 0..vector_taps {
    (position, k) = (subset.position(tap, x, y), lane_of(tap))
    gap: Gap = i16(position.floor_mod(one))
    @pairs[tap] == position.floor_div(one) * pair_size
      and @weights[2 * tap] == fineness * whole_weight(subset.kernel.near(k, gap))
      and @weights[2 * tap + 1] == fineness * whole_weight(subset.kernel.far(k, gap))
  }
}

// `back_projected` by the first `count` taps of a column's line, in 32nds.
spec fn Column.total(self, pairs: [i16], line: Int, slot: Int, count: Int) -> Int {
  tap = line * max_views + count - 1
  if count <= 0 or not (0 <= tap < vector_taps) { return 0 }
  @total(pairs, line, slot, count - 1)
    + weighted(pairs, @pairs[tap] + slot, @weights[2 * tap], @weights[2 * tap + 1])
}

proof fn tap_is_the_matrix(column: Column, subset: Subset, x: Int, y: Int, line: Int, number: Int) {
  require column.is_at(subset, x, y), 0 <= line < vector_lines, 0 <= number < max_views

  spec tap = line * max_views + number
  claim if subset.views.get(number) is some(view) {
    ray = view.center(x, y + line).floor_div(one)
    column.pairs[tap] == (number * detector_count(view.size) + ray) * pair_size
      and column.weights[2 * tap] == fineness * view.entry(x, y + line, ray)
      and column.weights[2 * tap + 1] == fineness * view.entry(x, y + line, ray + 1)
  } else {
    column.weights[2 * tap] == 0 and column.weights[2 * tap + 1] == 0
  }

  position = subset.position(tap, x, y)
  if subset.views.get(number) is some(view) {
    vector_weights_are_exact(subset.kernel, lane_of(tap), view, one, i16(position.floor_mod(one)))
  }
}

proof fn taps_are_the_matrix(
  column: Column,
  subset: Subset,
  pairs: [i16],
  x: Int,
  y: Int,
  line: Int,
  slot: Int,
  count: Int,
) {
  require column.is_at(subset, x, y), 0 <= line < vector_lines, 0 <= count <= max_views
  decreases count
  claim column.total(pairs, line, slot, count)
    == fineness * back_projected(subset.views, pairs, x, y + line, slot, count)

  if count > 0 {
    taps_are_the_matrix(column, subset, pairs, x, y, line, slot, count - 1)
    tap_is_the_matrix(column, subset, x, y, line, count - 1)
  }
}
