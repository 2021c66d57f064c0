// Where the rays go, and how much of each voxel they cross.
//
// The beam is parallel, and turns about the scroll's axis, so no ray leaves its slice and every
// slice has the same weights. The weights are Joseph's: in each line of voxels, a ray is shared
// between the two that it passes. They're whole numbers, so a sum of them is the same in any order.
import math { pi }

// A count of voxels, slices or angles. A ray's sum over 1,024 lines of voxels still fits in an i32.
pub const max_extent = 1024
pub type Extent = Int where 1 <= it <= max_extent

// Positions along the detector are in fixed point. This is the width of a detector, or of a voxel.
pub const one = 1 << fraction_bits
pub const fraction_bits = 14

// The weight of a ray that goes straight through a voxel. A diagonal one has √2 times as much.
pub const unit_weight = 128
pub const max_weight = 182
pub type Weight = i16 where 0 <= it <= max_weight

pub type Component = Int where -one <= it <= one
type Gain = Int where 0 <= it <= 1024

// The scanner at one angle, around slices that are `size` voxels across. `reach` is how far to the
// side of a voxel's center a ray can pass and still have a share of it.
pub type View {
  pub readonly size: Extent,
  pub readonly cos: Component,
  pub readonly sin: Component,
  pub readonly reach: Component,
  pub readonly gain: Gain,
} where reach == max(cos, sin) and reach > 0
  claim @gain == ((unit_weight * one) << 16) / (@reach * @reach)

// The angles cover half a turn from -45°, so that the longer of cos and sin is always positive.
pub fn View.new(size: Extent, angle: Int, angles: Extent) -> View {
  require 0 <= angle < angles

  radians = pi * (F64(angle) / F64(angles) - 0.25)
  cos = to_fixed_point(radians.cos())
  sin = to_fixed_point(radians.sin())
  reach = max(cos, sin)
  View { size, cos, sin, reach, gain: ((unit_weight * one) << 16) / (reach * reach) }
}

fn to_fixed_point(fraction: F64) -> Int {
  (fraction * F64(one)).round().to_int() else panic("a sine or a cosine is finite")
}

pub fn all_views(size: Extent, angles: Extent) -> List<View> {
  List.filled_by(angles, angle => View(size, angle, angles))
}

// The row of detectors is longer than a slice's diagonal, so every view sees every voxel.
pub fn detector_count(size: Extent) -> Int { size * 3 / 2 + 4 }

// The detector that's as far from the axis as this one, on the other side.
pub fn opposite(size: Extent, detector: Int) -> Int { detector_count(size) / 2 * 2 - detector }

// Where the center of a voxel falls along the row of detectors. Detector d is at d * one.
pub fn View.position(self, x: Int, y: Int) -> Int {
  (x - @size / 2) * @cos + (y - @size / 2) * @sin + detector_count(@size) / 2 * one
}

// The weight between a voxel and a ray that passes this far to the side of its center.
pub inline fn View.weight_at(self, distance: Int) -> Weight {
  i16((max(@reach - distance, 0) * @gain + (1 << 15)) >> 16)
}

// One entry of the projection matrix.
pub fn View.weight(self, x: Int, y: Int, detector: Int) -> Weight {
  claim result == @entry(x - @size / 2, y - @size / 2, detector)

  @weight_at((@position(x, y) - detector * one).abs())
}

// `position`, `weight_at` and `weight` for claims: exact, and with places counted from the axis.
pub spec fn View.center(self, x: Int, y: Int) -> Int {
  x * @cos + y * @sin + detector_count(@size) / 2 * one
}

pub spec fn View.share(self, offset: Int) -> Int {
  claim if offset.abs() >= @reach { result == 0 }

  (max(@reach - offset.abs(), 0) * @gain + (1 << 15)) / (1 << 16)
}

pub spec fn View.entry(self, x: Int, y: Int, detector: Int) -> Int {
  @share(@center(x, y) - detector * one)
}

// This is why a slab can be folded.
pub proof fn opposites_have_one_weight(view: View, x: Int, y: Int, detector: i32) {
  claim view.entry(-x, -y, opposite(view.size, detector)) == view.entry(x, y, detector)
}

// The passes only look at two entries in each line. These two lemmas say that the rest are zero.
pub proof fn a_voxel_meets_two_rays(view: View, x: u16, y: u16, detector: u16) {
  claim if view.weight(x, y, detector) > 0 {
    0 <= detector - view.position(x, y).floor_div(one) <= 1
  }
}

pub proof fn a_ray_meets_two_voxels(view: View, line: u16, a: u16, b: u16, detector: u16) {
  require Int(b) - a >= 2
  claim if view.cos == view.reach {
    view.weight(a, line, detector) == 0 or view.weight(b, line, detector) == 0
  } else {
    view.weight(line, a, detector) == 0 or view.weight(line, b, detector) == 0
  }
}
