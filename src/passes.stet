// The passes between a slab and its projections. They're gathers: each ray or voxel adds up its own
// sum. Weights are worked out just before they're needed, and never kept.
part taps, projection, projection_proof, back_projection, back_projection_proof

import ./geometry { Component, Extent, View, detector_count, fraction_bits, one, opposite }
import ./slab { Cell, Side, Slab, Tile, border, density_in, lane, max_side }
import ./volume { lanes, max_density }

// One sum of weighted values for each slice of a slab.
pub type Sums = [i32; lanes]
