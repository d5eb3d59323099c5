// What's entered in each vat's book.

import ../pipework { Plant }
import ../src/book { Book }
import ../src/layout { Valve, max_liters }
import ../src/record { Measurement, Outcome, Request }
import ./helpers {
  close, entries, jobs, measure_opening, orders, second_transfer, transfer, wind_up,
}
import ./plants { proving_plant, pumping_plant, shut_plant, two_line_plant }

test "a balance is unknown until it's brought forward, which is done only once" {
  var plant = shut_plant()
  expect plant.book(0) == Book { balance: none }
  expect plant.declare(0, 100) fails :balance_unknown
  expect plant.bring_forward(0, each(-1, max_liters + 1)) fails :bad_amount
  plant.bring_forward(0, 9000)
  expect plant.bring_forward(0, 9000) fails :balance_known
  expect plant.book(0) == Book { balance: 9000 } and plant.book(1) == Book { balance: none }
  expect entries(edit plant) == ["(0, first, 9000, 9000)"]
  expect entries(edit plant).is_empty()
}

test "a declaration may take a balance over the vat's capacity, but not out of range" {
  var plant = shut_plant()
  plant.bring_forward(0, 9000)
  bad = each(-9001, 0, max_liters - 8999, Int.min_value(), Int.max_value())
  expect plant.declare(0, bad) fails :bad_amount
  for change in [-2000, 25_000, -32_000, max_liters] { plant.declare(0, change) }
  expect entries(edit plant) == [
    "(0, first, 9000, 9000)",
    "(0, declared, -2000, 7000)",
    "(0, declared, 25000, 32000)",
    "(0, declared, -32000, 0)",
    "(0, declared, {max_liters}, {max_liters})",
  ]
}

test "only a vat has a book" {
  var plant = shut_plant()
  place = each(-1, 3, 4, 5, 6)
  expect plant.book(place) fails :not_a_vat
  expect plant.declare(place, 100) fails :not_a_vat
  expect plant.bring_forward(place, 100) fails :not_a_vat
}

test "nothing is declared or brought forward while a transfer holds the vat" {
  var plant = shut_plant()
  plant.bring_forward(0, 9000)
  plant.request(transfer)
  expect plant.declare(0, 100) fails :vat_held
  expect plant.bring_forward(1, 0) fails :vat_held
  expect plant.book(0) == Book { balance: 9000 }
  _ = plant.cancel(1)
  plant.declare(0, 100)
  plant.bring_forward(1, 0)
}

test "a transfer that's only waiting doesn't hold its vat" {
  var plant = shut_plant()
  plant.request(transfer)
  plant.request(Request { ..second_transfer, from: 2 })
  plant.bring_forward(2, 5000)
  plant.declare(2, -1000)
  expect plant.is_waiting(2) and plant.book(2) == Book { balance: 4000 }
}

test "200,001 entries wait, and then come in order" {
  var plant = shut_plant()
  plant.bring_forward(0, 0)
  for _ in 0..200_000 { plant.declare(0, 1) }
  for balance in 0..=200_000 { expect plant.next_entry()?.balance == balance }
  expect plant.next_entry() is none
}

test "a transfer enters both of its measurements, and the next one finds a loss since then" {
  var plant = pumping_plant()
  wind_up(edit plant)
  expect close(edit plant, 8500, 497) == (:pumped, 500, 497, 3)
  expect entries(edit plant) == [
    "(0, first, 9000, 9000) by 1",
    "(1, first, 0, 0) by 1",
    "(0, sent, -500, 8500) by 1",
    "(1, received, 497, 497) by 1",
  ]

  expect plant.book(2).balance is none
  plant.request(Request { ..second_transfer, liters: 8500 })
  expect orders(edit plant) == "opening_measurement"
  record = plant.report_measurement(2, :opening_measurement, Measurement { from: 8200, to: 497 })
  expect record?.outcome == Outcome.too_little
  expect entries(edit plant) == ["(0, checked, -300, 8200) by 2", "(1, checked, 0, 497) by 2"]
}

test "an opening measurement is checked against what was declared, before the pump starts" {
  var plant = shut_plant()
  plant.bring_forward(0, 9000)
  for change in [-2000, 25_000] { plant.declare(0, change) }
  expect entries(edit plant).size == 3
  plant.request(transfer)
  expect orders(edit plant) == "opening_measurement"
  _ = plant.report_measurement(1, :opening_measurement, Measurement { from: 31_990, to: 0 })
  expect entries(edit plant) == ["(0, checked, -10, 31990) by 1", "(1, first, 0, 0) by 1"]
  expect orders(edit plant).ends_with("pump")
}

test "a transfer that has no room enters only its opening measurement" {
  var plant = shut_plant()
  plant.request(transfer)
  _ = orders(edit plant)
  record = plant.report_measurement(1, :opening_measurement, Measurement { from: 500, to: 29_501 })
  expect record?.outcome == Outcome.no_room
  expect entries(edit plant) == ["(0, first, 500, 500) by 1", "(1, first, 29501, 29501) by 1"]
}

test "a closing measurement is entered if nothing moved, or it moved backward" {
  var plant = pumping_plant()
  _ = entries(edit plant)
  wind_up(edit plant)
  from = each(9000, 9010)
  _ = close(edit plant, from, 0)
  expect entries(edit plant)
    == ["(0, sent, {from - 9000}, {from}) by 1", "(1, received, 0, 0) by 1"]
}

test "a measurement that's refused or thrown away makes no entry" {
  var plant = shut_plant()
  plant.request(transfer)
  expect orders(edit plant) == "opening_measurement"
  seen = Measurement { from: 9000, to: 0 }
  expect plant.report_measurement(1, :opening_measurement, Measurement {
    ..seen,
    to: -1,
  }) fails :bad_amount

  expect plant.report_measurement(1, :closing_measurement, seen) fails :not_ordered
  if each(false, true) { _ = plant.cancel(1) } else { plant.report_valve(4, :open) }
  expect plant.report_measurement(1, :opening_measurement, seen) is none
  expect entries(edit plant).is_empty() and plant.book(0).balance is none
}

test "a book shows a stray valve, which only a measurement names and clears" {
  var plant = shut_plant()
  plant.report_valve(0, :open)
  expect orders(edit plant) == "shut 0" and plant.book(0) == Book { balance: none, suspect: 0 }
  plant.bring_forward(0, 9100)
  plant.declare(0, -60)
  expect plant.book(0) == Book { balance: 9040, suspect: 0 } and plant.book(2).suspect is none
  plant.request(transfer)
  expect orders(edit plant) == "rinse"
  plant.report_ended(1, :rinse)
  expect orders(edit plant) == "opening_measurement"
  _ = plant.report_measurement(1, :opening_measurement, Measurement { from: 9000, to: 0 })
  expect plant.book(0) == Book { balance: 9000, suspect: none }
  expect entries(edit plant) == [
    "(0, first, 9100, 9100)",
    "(0, declared, -60, 9040)",
    "(0, checked, -40, 9000) by 1, valve 0",
    "(1, first, 0, 0) by 1",
  ]
}

test "each closing entry names its own vat's valve, whichever the record names" {
  var plant = proving_plant()
  _ = entries(edit plant)
  plant.report_valve(0, :open)
  plant.report_valve(3, :open)
  expect orders(edit plant) == "shut 0, drain"
  plant.report_valve(3, :shut)
  expect orders(edit plant) == "stop drain"
  plant.report_ended(1, :drain)
  expect orders(edit plant) == "open 3, drain"
  plant.report_ended(1, :drain)
  expect orders(edit plant) == "shut 1, shut 2, shut 3, closing_measurement"
  expect close(edit plant, 8960, 40) == (:valve_fault(0), 40, 40, 0)
  expect entries(edit plant)
    == ["(0, sent, -40, 8960) by 1, valve 0", "(1, received, 40, 40) by 1, valve 3"]
  expect plant.book(0).suspect is none and plant.book(1).suspect is none
}

test "a book keeps its first stray, and a valve between two vats is suspect in both" {
  var plant = Plant.new(
    [:vat(9), :vat(9), :suction_pipe],
    [Valve { a: 0, b: 1 }, Valve { a: 2, b: 1 }],
    [],
    true,
  )

  (first, second) = each((0, 1), (1, 0))
  for valve in [first, second] { plant.report_valve(valve, :unknown) }
  expect plant.book(0).suspect == 0 and plant.book(1).suspect == first
}

test "a book suspects a valve that opens late, though the record names an earlier stray" {
  var plant = two_line_plant()
  plant.request(transfer)
  measure_opening(edit plant)
  _ = entries(edit plant)
  expect orders(edit plant, silent: [3]) == "shut 4, shut 8, shut 9, open 1, open 2, open 3"
  plant.report_valve(9, :open)
  expect orders(edit plant, silent: [3]) == "shut 9, shut 1, shut 2, shut 3"
  plant.report_valve(3, :open)
  expect orders(edit plant) == "shut 3, closing_measurement"
  expect close(edit plant, 9000, 0) == (:valve_fault(9), 0, 0, 0)
  expect entries(edit plant) == ["(0, sent, 0, 9000) by 1", "(1, received, 0, 0) by 1, valve 3"]
  expect plant.book(2).suspect == 9
}

test "a measurement over a vat's capacity is entered and recorded, and lets the pump start" {
  var plant = two_line_plant()
  plant.request(transfer)
  expect orders(edit plant) == "opening_measurement"
  mistyped = Measurement { from: 90_000, to: 0 }
  expect plant.report_measurement(1, :opening_measurement, mistyped) is none
  expect entries(edit plant) == ["(0, first, 90000, 90000) by 1", "(1, first, 0, 0) by 1"]
  expect jobs(edit plant) == "pump 1"
  wind_up(edit plant)
  expect close(edit plant, 8500, 497) == (:pumped, 81_500, 497, 81_003)
}
