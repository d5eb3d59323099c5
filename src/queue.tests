import ./layout { Valve }

// Vats 0 to 2 share pump 7, vat 3 has pump 10, and both pumps can fill vats 1, 4 and 5.
fn starting(trips: [(Int, Int)], busy: [Int] = []) -> List<Int> {
  layout = Layout.new(
    [
      :vat(9),
      :vat(9),
      :vat(9),
      :vat(9),
      :vat(9),
      :vat(9),
      :suction_pipe,
      :pump,
      :delivery_pipe,
      :suction_pipe,
      :pump,
      :delivery_pipe,
    ],
    [
      (0, 6),
      (1, 6),
      (2, 6),
      (6, 7),
      (7, 8),
      (8, 1),
      (8, 4),
      (8, 5),
      (3, 9),
      (9, 10),
      (10, 11),
      (11, 1),
      (11, 4),
      (11, 5),
    ].map(((a, b)) => Valve { a, b }),
  )

  waiting = List.filled_by(trips.size, i => Request {
    transfer: i,
    from: trips[i].0,
    to: trips[i].1,
    liquid: 0,
    liters: 1,
  })

  is_free = List.filled_by(12, place => not busy.has(place))
  plan(layout, Set(), waiting, is_free).map(transfer => transfer.request.transfer)
}

test "requests with nothing in common start together" {
  expect starting([(0, 4), (3, 5)]) == [0, 1]
}

test "the older request gets a pipe or a vat that two want" {
  expect starting([(0, 4), each((2, 5), (3, 4))]) == [0]
}

test "a request that's held up is overtaken, but not at its own vats" {
  expect starting([(1, 4), (3, 5)], busy: [7]) == [1]
  expect starting([(1, 4), each((3, 4), (3, 1))], busy: [7]).is_empty()
}
