import ./layout { max_liters }

// Returns what was sent, what was received and the difference.
fn amounts(opening: (Int, Int), closing: (Int, Int)) -> (Int, Int, Int) {
  record = Record.new(
    Request { transfer: 1, from: 0, to: 1, liquid: 0, liters: 400 },
    :pumped,
    Measurement { from: opening.0, to: opening.1 },
    Measurement { from: closing.0, to: closing.1 },
  )

  (record.sent, record.received, record.difference)
}

test "a shortfall is stated" { expect amounts((1000, 50), (600, 447)) == (400, 397, 3) }

test "a surplus or a backward flow is stated, and not rounded away" {
  expect amounts((1000, 50), (600, 452)) == (400, 402, -2)
  expect amounts((1000, 50), (1010, 39)) == (-10, -11, 1)
}

test "the largest amounts fit" {
  expect amounts((max_liters, max_liters), (0, 0)) == (max_liters, -max_liters, 2 * max_liters)
}
