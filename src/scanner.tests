import ./plain_scans { joined }
import ./saved_files { in_envelope }

fn scan(take volume: Volume, angles: Extent, photons: Photons, seed: u64) -> Sinograms {
  Scanner(volume, angles, photons, seed).scan()
}

fn cube() -> Volume { Volume.filled_by(8, 32, (_, _, _) => 2000) }

// The spread of the readings of an empty scanner.
fn noise(photons: Photons) -> F64 {
  readings = joined(scan(Volume.empty(8, 32), 10, photons, 1)).readings
  squares = readings.sum(block => block.sum(reading => F64(reading) * F64(reading)))
  (squares / F64(readings.size * lanes)).sqrt()
}

test "with enough light, a reading is the sum along its ray" {
  readings = joined(scan(cube(), 4, Int.max_value(), 1)).readings
  central_ray_along_the_grid = detector_count(8) + detector_count(8) / 2
  expect readings[central_ray_along_the_grid * depth(32)] == [8 * 2000 * 128; lanes]
}

test "a hundred times the photons give a tenth of the noise" {
  expect (noise(10_000) / opaque_sum).is_near(0.01, 0.0005)
  expect (noise(1_000_000) / opaque_sum).is_near(0.001, 0.00005)
}

test "the seed chooses the noise" {
  expect scan(cube(), 3, 1000, 1) == scan(cube(), 3, 1000, 1)
  expect scan(cube(), 3, 1000, 1) != scan(cube(), 3, 1000, 2)
}

test "a scan that's saved as it's measured is the same scan" {
  scanner = Scanner(cube(), each(1, 5, 12), 1000, 1)
  var saved = List<u8>()
  scanner.encode(each(1, 2, 64), piece => saved.extend(piece))
  expect saved == in_envelope(joined(scanner.scan()).encode())
}

test "the darkest and brightest readings fit" {
  densest_sum: i32 = 1024 * 181 * 4095
  reading = measure(each(0, densest_sum), each(1, Int.max_value()), each(-40.0, 0.0, 40.0))
  expect -100_000_000 < reading < 1_200_000_000
}

test "an estimate is exactly the measurement, or isn't given" (seed: u64, bits: u8, light: u8) {
  var rng = random.new(seed)
  photons = 1 + rng.below(1 << (light % 63))
  for _ in 0..20 {
    var sums = [i32(0); lanes]
    for edit sum in sums { sum = i32(rng.below(1 << (20 + bits % 10))) }
    deviations = List.filled_by(lanes, _ => rng.normal())
    var exact = copy sums
    measure_all(edit exact, photons, deviations)
    if estimate_readings(edit sums, photons, deviations) { expect sums == exact }
  }
}

test "an ordinary reading is estimated, unless it's close to halfway between two" {
  var sums = [i32(20_000_000); lanes]
  expect estimate_readings(edit sums, 250_000, [1.5; lanes])

  // This many photons are missing from a ray in air that reads exactly 1,000.5.
  deviation = 500.0 * (-1000.5 / opaque_sum).expm1()
  sums = [0; lanes]
  expect not estimate_readings(edit sums, 250_000, [deviation; lanes])
}

test "the series' largest errors can't use up a reading's margin" {
  from_exp = series.max_error * series.max_excess / (1.0 - series.max_excess)
  expect opaque_sum * (series.max_log_error + from_exp) < series.max_doubt / 100.0
}

// An estimate that's off by twice its margin still rounds correctly nearly every time, so this
// compares them before they're rounded, out to the edges of the series' ranges and beyond.
test "an estimated reading is far within its margin, wherever it's used" {
  photons = each(1, 2, 54, 55, 1000, 250_000, 1 << 40, Int.max_value())
  var used = 0
  for step in 0..=110 {
    sum = i32(step * 1_024_000)
    for excess in -110..=110 {
      expected = F64(photons) * (-F64(sum) / opaque_sum).exp()
      deviation = F64(excess) / 100.000_001 * series.max_excess * expected.sqrt()
      (reading, is_in_range) = estimate_reading(sum, 1.0 / F64(photons).sqrt(), deviation)
      if is_in_range {
        expect reading.is_near(exact_reading(sum, photons, deviation), series.max_doubt / 100.0)
        used += 1
      }
    }
  }

  // The darkest ray that's in range keeps 1 in 54.6 of its photons.
  expect if photons >= 55 { used == 101 * 201 } else { 201 <= used < 101 * 201 }
}
