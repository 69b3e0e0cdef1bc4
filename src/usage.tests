const hour = 3_600_000_000

test "use halves with each half-life, down to nothing" {
  expect (faded(8_000_000, hour, 1h) - 4_000_000).abs() <= 1
  expect (faded(8_000_000, 3 * hour, 1h) - 1_000_000).abs() <= 1
  expect faded(1, 1, 8760h) == 0
  expect faded(Int.max_value(), Int.max_value(), 1s) == 0
}

test "a slot that's held for ever counts for 1.44 half-lives" {
  expect faded_run(0, 1h) == 0
  expect faded_run(hour, 1h) / 1_000_000 == 2596
  expect faded_run(1000 * hour, 1h) / 1_000_000 == 5193
}

test "charging in pieces comes to the same as charging at once" (pieces: List<u32>) {
  var recent = 0, whole = 0
  for piece in pieces {
    recent = faded(recent, piece, 1h) + faded_run(piece, 1h)
    whole += piece
  }

  // Each piece is rounded down twice.
  expect -1 <= faded_run(whole, 1h) - recent <= 2 * pieces.size
}

test "setting the date only matters across a restart" {
  before = Instant { boot: "a", uptime: hour, date: Moment.epoch() + 10h }
  expect Instant { boot: "a", uptime: hour + 5, date: Moment.epoch() }.since(before) == 5
  expect Instant { ..before, uptime: 0 }.since(before) == 0
  expect Instant { boot: "b", uptime: 5, date: Moment.epoch() + 12h }.since(before) == 2 * hour
  expect Instant { boot: "b", uptime: 5, date: Moment.epoch() }.since(before) == 5
}
