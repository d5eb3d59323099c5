const line: List<Place> = [:vat(500), :suction_pipe, :pump, :delivery_pipe, :vat(0)]

test "only a vat has a capacity" {
  layout = Layout.new(line, [Valve { a: 0, b: 1 }, Valve { a: 2, b: 1 }])
  expect layout.capacity(0) == 500 and layout.capacity(4) == 0
  expect layout.capacity(each(-1, 1, 2, 3, 5)) is none
}

test "a capacity has to be in range" {
  expect Layout.new([:vat(max_liters), :vat(each(-1, max_liters + 1))], []) fails :bad_capacity(1)
}

test "a valve has to join two places" {
  (a, b) = each((1, 1), (-1, 0), (0, -1), (5, 0), (0, 5))
  expect Layout.new(line, [Valve { a: 0, b: 1 }, Valve { a, b }]) fails :bad_valve(1)
}

test "a pump is joined only to pipes" {
  (a, b) = each((0, 1), (1, 0), (1, 2))
  expect Layout.new([:vat(9), :pump, :pump], [Valve { a, b }]) fails :pump_without_pipe(0)
}
