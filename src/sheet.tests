import random
import ./scroll { Roll }
import ./volume { Volume }

fn section_of(density: pure fn(F64, F64) -> Bool) -> Section {
  volume =
    Volume.filled_by(40, 1, (x, y, _) => if density(F64(x - 20), F64(y - 20)) { 2000 } else { 0 })
  Section(volume, 0, 1)
}

test "the whole sheet is followed, along its middle, from the outside in" (seed: u64) {
  roll = Roll(64, 30, seed)
  section = Section(roll.written([]), 15, 16)
  points = follow(section)
  expect F64(points.size).is_near(roll.length(), 3.0)
  expect points[2..points.size - 2].all(point => section.at(point) > 1600.0)

  axis = Point { x: 32.0, y: 32.0 }
  expect points[0].from(axis).length() > 20.0
  expect points[points.size - 1].from(axis).length() < 13.0
  for at in 1..points.size {
    expect points[at].from(points[at - 1]).length().is_near(1.0, 0.02)
  }
}

test "air has no sheet, and nor does a speck" {
  expect follow(section_of((_, _) => false)) fails :no_sheet
  expect follow(section_of((x, y) => x.hypot(y) < 2.0)) fails :no_sheet
}

test "a closed ring has no end" {
  expect follow(section_of((x, y) => (x.hypot(y) - 12.0).abs() < 1.3)) fails :no_end
}

test "a sheet that's torn in two isn't passed off as whole" {
  torn = section_of((x, y) => (x.hypot(y) - 16.0).abs() < 1.3 and x.abs() > 3.0)
  expect follow(torn) fails :incomplete
}

// The section, with a smudge close to this point. From few angles, a scan has such smudges, and one
// at an end of the sheet may join it to the next layer.
fn smudged(section: Section, near: Point, edit rng: random.Rng) -> Section {
  center = Point { x: near.x + 3.0 * rng.normal(), y: near.y + 3.0 * rng.normal() }
  (radius, strength) = (2.0 + 4.0 * rng.float(), 1000.0 + 1500.0 * rng.float())
  volume = Volume.filled_by(section.size, 1, (x, y, _) => {
    point = Point { x: F64(x), y: F64(y) }
    smudge = strength * (1.0 - (point.from(center).length() / radius).powi(2))
    i16(max(section.at(point), smudge).to_int_clamped(0, 4095))
  })

  Section(volume, 0, 1)
}

test "whatever smudges a roll's ends, no part of it is followed twice" (seed: u64) {
  var rng = random.new(seed)
  clean = Section(Roll(64, 30, seed).written([]), 15, 16)
  whole = follow(clean)
  for _ in 0..20 {
    for end in [whole[0], whole[whole.size - 1]] {
      points = follow(smudged(clean, end, edit rng)) catch _ { continue }
      for at, point in points {
        expect points[..max(at - 12, 0)].all(earlier => point.from(earlier).length() > 1.0)
      }
    }
  }
}
