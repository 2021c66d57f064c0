// What the detectors measured, which is all that a reader is given.
import ./geometry { Extent, detector_count }
import ./passes { Sums }
import ./volume { depth }

// The readings are in the units and the order of `passes.project`, for all of the angles.
pub data Scan { size: Extent, slices: Extent, angles: Extent, readings: List<Sums> }
  where readings.size == angles * detector_count(size) * depth(slices)
