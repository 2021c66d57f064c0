test "a scan that's cut short is refused" {
  saved = Scan { size: 1, slices: 1, angles: 1, readings: List.filled(5, [-7; 16]) }.encode()
  expect decode(saved).readings[4][15] == -7
  for size in 0..saved.size { expect decode(saved[..size]) fails NotAScan {} }
}
