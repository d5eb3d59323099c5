// When pipes are rinsed, and when they needn't be.

import ../pipework { Plant }
import ../src/record { Measurement, Request }
import ../src/residue { HarmlessChange }
import ../src/valves { Position }
import ./helpers { close, finish, jobs, second_transfer, transfer }
import ./plants { answer, before, still_house, trip, two_line_plant, unreported_still_house }

test "the pipes are rinsed between the drain and the closing measurement, if the next liquid needs it" {
  var plant = still_house()
  plant.request(trip(1, 0, 3))
  plant.request(trip(2, 1, 4, liquid: 2))
  expect answer(edit plant, 1, [:opening_measurement, :pump, :drain]) == "rinse 1"
  expect answer(edit plant, 1, [:rinse]) == "closing_measurement 1"
  expect answer(edit plant, 1, [:closing_measurement]) == "opening_measurement 2"
}

test "there's no rinse for the same liquid, a harmless one, or one that takes other pipes" {
  var plant = still_house()
  plant.request(trip(1, 0, 3))
  plant.request(each(trip(2, 1, 4), trip(2, 1, 4, liquid: 1), trip(2, 2, 3, liquid: 2)))
  expect answer(edit plant, 1, [:opening_measurement, :pump, :drain]) == "closing_measurement 1"
  expect answer(edit plant, 1, [:closing_measurement]) == "opening_measurement 2"
}

test "a liquid that's requested later has its rinse first" {
  var plant = still_house()
  plant.request(trip(1, 0, 3, liquid: 1))
  _ = answer(edit plant, 1, [:opening_measurement, :pump, :drain, :closing_measurement])
  plant.request(trip(2, 1, 4, liquid: 0))
  expect jobs(edit plant) == "rinse 2"
    and answer(edit plant, 2, [:rinse]) == "opening_measurement 2"
}

// Returns a plant that has moved liquid 0, and has just started transfer 2's pump for liquid 1.
fn changing_liquid() -> Plant {
  var plant = still_house()
  plant.request(trip(1, 0, 3))
  _ = answer(edit plant, 1, [:opening_measurement, :pump, :drain, :closing_measurement])
  plant.request(trip(2, 1, 4, liquid: 1))
  expect answer(edit plant, 2, [:opening_measurement]) == "pump 2"
  plant
}

test "a transfer that moved nothing doesn't stand in for a rinse" {
  var plant = changing_liquid()
  if each(false, true) { _ = plant.cancel(2) }
  expect answer(edit plant, 2, [:pump, :drain]) == "closing_measurement 2"
  closing = each(before, Measurement { ..before, from: 895 }, Measurement { ..before, to: 101 })
  expect plant.report_measurement(2, :closing_measurement, closing) is not none
  (liquid, expected) = each((3, "rinse 3"), (0, "rinse 3"), (1, "opening_measurement 3"))
  plant.request(trip(3, 1, 4, liquid))
  expect jobs(edit plant) == expected
}

test "a liquid that came through takes the place of the one before, even if it was canceled" {
  var plant = changing_liquid()
  if each(false, true) { _ = plant.cancel(2) }
  plant.request(trip(3, 1, 4, liquid: 3))
  expect answer(edit plant, 2, [:pump, :drain, :closing_measurement]) == "opening_measurement 3"
}

test "a rinse that's broken off doesn't count" {
  var plant = still_house(are_pipes_clean: false)
  plant.request(trip(1, 0, 3))
  plant.request(trip(2, 0, 3))
  expect jobs(edit plant) == "rinse 1"
  expect not plant.cancel(1) and jobs(edit plant) == "stop rinse 1"
  expect answer(edit plant, 1, [:rinse]) == "rinse 2"
}

test "water from a rinse that was broken off is rinsed out, even for the liquid that was there before" {
  var plant = still_house()
  plant.request(trip(1, 0, 3))
  _ = answer(edit plant, 1, [:opening_measurement, :pump, :drain, :closing_measurement])
  plant.request(trip(2, 1, 4, liquid: 2))
  expect jobs(edit plant) == "rinse 2" and not plant.cancel(2)
  _ = answer(edit plant, 2, [:rinse])
  plant.request(trip(3, 0, 3))
  expect jobs(edit plant) == "rinse 3"
}

test "a pipe is rinsed if a valve of it was opened by hand" {
  var plant = still_house()
  plant.report_valve(1, :open)
  plant.report_valve(1, :shut)
  plant.request(trip(1, 0, 3))
  expect jobs(edit plant) == "rinse 1"
}

test "a pipe isn't taken to be clean if the first news of a valve is that it's not shut" {
  var plant = unreported_still_house()
  plant.report_valve(1, each(Position.open, Position.unknown))
  plant.request(trip(1, 0, 3))
  expect jobs(edit plant) == "rinse 1"
}

test "one liter is enough for a liquid to take the place of the one before" {
  harmless = [HarmlessChange { earlier: 1, later: 2 }, HarmlessChange { earlier: 2, later: 3 }]
  var plant = two_line_plant(harmless: harmless)
  plant.request(transfer)
  _ = finish(edit plant, 1)

  plant.request(Request { ..second_transfer, liquid: 2 })
  expect jobs(edit plant) == "opening_measurement 2"
  _ = plant.report_measurement(2, :opening_measurement, Measurement { from: 9000, to: 0 })
  expect answer(edit plant, 2, [:pump, :drain]) == "closing_measurement 2"
  (liters, expected) = each((1, "opening_measurement 3"), (0, "rinse 3"))
  expect close(edit plant, 9000 - liters, liters, number: 2) == (:pumped, liters, liters, 0)

  plant.request(Request { ..transfer, transfer: 3, liquid: 3 })
  expect jobs(edit plant) == expected
}
