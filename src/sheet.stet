// Finds the rolled sheet in a cross-section, and follows it from end to end. It knows nothing of
// the roll's center, pitch or direction, only that the sheet is a thin ridge with air on each side.
import math { pi }
import ./section { Point, Section }

pub table Lost | message: LogLine {
  no_sheet     | "there's no sheet to follow in this scan"
  no_end       | "the sheet can't be followed to its end"
  incomplete   | "only part of the sheet can be followed"
  tangled      | "the sheet's layers can't be told apart"
}

// The sheet has ended where it's less dense than this share of its densest part.
const end_share = 0.4

// A ridge that's shorter than this is a speck or a streak.
const min_length = 32

// A voxel away from the path only counts as missed sheet at this many times the density where the
// sheet ends. Without that margin, a faded end or a faint streak could count too.
const stray_factor = 1.25

// This many dense voxels away from the path are enough sheet to hold a letter.
const max_stray_voxels = 24

// Within this many steps, a path leaves a voxel and its neighbors for good.
const max_steps_nearby = 12

// Points along the middle of the sheet, one voxel apart, starting from its outer end.
pub fn follow(section: Section) -> List<Point> {
  (densest, direction) = densest_stretch(section)
  threshold = end_share * section.mean_along(densest, direction, 2)
  normal = direction.perpendicular()
  start = densest.moved(normal, offset_to_middle(section, densest, normal))
  backward = walk(section, start, normal.perpendicular(), threshold)
  path = backward.reversed() + [start] + walk(section, start, direction, threshold)
  var points = evenly_spaced(smoothed(path))
  if points.size < min_length { fail Lost.no_sheet }

  // A walk that stopped early or skipped a layer would otherwise give a page with words missing.
  if stray_voxels(section, points, stray_factor * threshold) > max_stray_voxels {
    fail Lost.incomplete
  }

  // One that crossed onto a layer that it had already followed would give some words twice.
  if meets_itself(points) { fail Lost.tangled }

  var center = Point { x: 0.0, y: 0.0 }
  for point in points { center = center.moved(point, 1.0 / F64(points.size)) }
  if points[0].from(center).length() < points[points.size - 1].from(center).length() {
    points.reverse()
  }

  points
}

// How far along `normal` the middle of the sheet is, from a point that's within it. The samples
// cover the sheet's thickness, and stop short of the next layer.
pub fn offset_to_middle(section: Section, point: Point, normal: Point) -> F64 {
  var mass = 0.0, moment = 0.0
  for step in -2..=2 {
    density = section.at(point.moved(normal, F64(step)))
    mass += density
    moment += density * F64(step)
  }

  if mass > 0.0 { moment / mass } else { 0.0 }
}

// The voxel and the direction of the densest short line, which has to lie along the sheet.
fn densest_stretch(section: Section) -> (Point, Point) {
  directions = List.filled_by(16, k => {
    Point { x: (pi * F64(k) / 16.0).cos(), y: (pi * F64(k) / 16.0).sin() }
  })

  var best = (Point { x: 0.0, y: 0.0 }, directions[0]), best_density = 0.0
  for y in 0..section.size {
    for x in 0..section.size {
      point = Point { x: F64(x), y: F64(y) }
      if section.at(point) <= best_density { continue }
      for direction in directions {
        density = section.mean_along(point, direction, 4)
        if density > best_density { (best, best_density) = ((point, direction), density) }
      }
    }
  }

  best
}

// Steps along the sheet, going back to its middle after each step, until it fades.
fn walk(section: Section, start: Point, first_heading: Point, threshold: F64) -> List<Point> {
  var points = List<Point>(), here = start, heading = first_heading

  // A sheet with air between its layers can't fill half of the slice, so a longer walk is a loop.
  for _ in 0..section.size * section.size / 2 {
    ahead = here.moved(heading, 1.0)
    normal = heading.perpendicular()
    next = ahead.moved(normal, offset_to_middle(section, ahead, normal))
    if section.at(next) <= threshold { return points }

    // Turning only part of the way keeps noise from steering the walk.
    heading = heading.moved(next.from(here), 0.6).unit() else panic("each step goes forward")
    here = next
    points.push(here)
  }

  fail Lost.no_end
}

// Counts the voxels that are denser than the threshold, and aren't near any of the points.
fn stray_voxels(section: Section, points: [Point], threshold: F64) -> Int {
  size = section.size
  var is_stray = List.filled_by(size * size, cell => {
    section.at(Point { x: F64(cell % size), y: F64(cell / size) }) > threshold
  })

  for point in points {
    (x, y) = (nearest(point.x), nearest(point.y))
    for row in max(y - 2, 0)..min(y + 3, size) {
      for column in max(x - 2, 0)..min(x + 3, size) { is_stray[row * size + column] = false }
    }
  }

  is_stray.count(stray => stray)
}

// Whether the path comes back to a voxel that it has left behind, or to one beside it.
fn meets_itself(points: [Point]) -> Bool {
  var first_visits = Map<(Int, Int), Int>()
  for at, point in points {
    (x, y) = (nearest(point.x), nearest(point.y))
    for row in y - 1..=y + 1 {
      for column in x - 1..=x + 1 {
        if first_visits.get((column, row)) is some(first) and at - first > max_steps_nearby {
          return true
        }
      }
    }

    if not first_visits.has((x, y)) { first_visits[(x, y)] = at }
  }

  false
}

fn nearest(place: F64) -> Int {
  place.round().to_int() else panic("a path stays near its slice")
}

// Takes out the jitter, which would add to the sheet's length.
fn smoothed(path: [Point]) -> List<Point> {
  List.filled_by(path.size, at => {
    if at == 0 or at == path.size - 1 { return path[at] }
    path[at].moved(path[at - 1].from(path[at]), 0.25).moved(path[at + 1].from(path[at]), 0.25)
  })
}

fn evenly_spaced(path: [Point]) -> List<Point> {
  var points = List<Point>(), to_next = 0.0
  for at in 1..path.size {
    step = path[at].from(path[at - 1])
    length = step.length()
    while to_next < length {
      points.push(path[at - 1].moved(step, to_next / length))
      to_next += 1.0
    }

    to_next -= length
  }

  points
}
