// What the detectors measured, which is all that a reader is given.
import bytes { Bytes }
import ./geometry { Extent, detector_count }
import ./passes { Sums }
import ./volume { depth }

// The readings are in the units of `passes.project`. They go by angle, then by detector, and then
// by slab.
pub data Scan { size: Extent, slices: Extent, angles: Extent, readings: List<Sums> }
  where readings.size == angles * detector_count(size) * depth(slices)

Scan is Bytes { is_saved = true }

// The bytes are the record's names, the slices, the count of readings, the readings, the angles and
// the size.
pub const record_start: List<u8> =
  copy Scan { size: 1, slices: 1, angles: 1, readings: List.filled(5, [0; 16]) }.encode()[..9]

pub data NotAScan {}

pub fn Scan.encode(self) -> List<u8> { bytes.encode(self) }

pub fn decode(saved: [u8]) -> Scan { bytes.try_decode<Scan>(saved) else fail NotAScan {} }

// A saved scan reads back as exactly the same scan.
pub proof fn reads_back(scan: Scan) { claim decode(scan.encode()) == scan }
