// A transfer's ordinary course, and the calls that are refused. Any other test of a whole plant
// goes in tests/, in the first of these files that names its subject:
//
// - service.tests: taking a valve out of service, or putting it back
// - stocktakes.tests: a stocktake
// - books.tests: a balance or an entry
// - rinses.tests: whether pipes need a rinse
// - cancels.tests: a cancel, or what happens after one
// - jams.tests: a valve that doesn't obey an order
// - strays.tests: a valve that moves by itself
//
// A test of one module goes beside it in src/.

import ./src/order { Task }
import ./src/record { Outcome }
import ./tests/helpers { close, jobs, obey, orders, transfer, wind_up }
import ./tests/plants {
  after, answer, before, both_pumping, measured_plant, shut_plant, still_house, trip,
  unreported_plant,
}

test "a transfer is measured, proved, pumped, drained and measured again" {
  var plant = unreported_plant()
  plant.request(transfer)
  expect orders(edit plant) == "shut 4, shut 0, shut 1, shut 2, shut 3, opening_measurement"
  just_enough = Measurement { from: 500, to: 29_500 }
  expect plant.report_measurement(1, :opening_measurement, just_enough) is none
  expect orders(edit plant) == "shut 4, open 1, open 2, open 3, open 0, pump"
  wind_up(edit plant)
  expect close(edit plant, 0, 29_997) == (:pumped, 500, 497, 3)
  expect orders(edit plant) == "" and plant.route(1).is_empty()
}

test "no valve is opened if the liquid isn't there, or wouldn't fit" {
  (from, to, outcome) = each((499, 29_500, Outcome.too_little), (500, 29_501, Outcome.no_room))
  var plant = shut_plant()
  plant.request(transfer)
  _ = orders(edit plant)
  ending = plant.report_measurement(1, :opening_measurement, Measurement { from, to })
  expect ending is some(record) and record.outcome == outcome and record.sent == 0
  expect orders(edit plant) == ""
}

test "the pump waits for whichever valve is slow" {
  var plant = measured_plant()
  slow = each(0..5)
  expect obey(edit plant, silent: [slow]).all(order => order is not :start(_))
  plant.report_valve(slow, if slow == 4 { :shut } else { :open })
  expect orders(edit plant).ends_with("pump")
}

test "a transfer ends with its record, and gives up its route and its number" {
  var plant = still_house()
  plant.request(trip(1, 0, 3))
  expect plant.route(1) == [0, 5, 6, 7, 3]
  expect answer(edit plant, 1, [:opening_measurement, :pump, :drain]) == "closing_measurement 1"
  expect plant.report_measurement(1, :closing_measurement, after) == Record {
    request: trip(1, 0, 3),
    outcome: :pumped,
    opening: before,
    closing: after,
    sent: 400,
    received: 397,
    difference: 3,
  }

  expect plant.route(1).is_empty() and plant.next_order() is none
  plant.request(trip(1, 0, 3))
}

test "the pump is ordered to move what was requested, from and to the vats that were named" {
  var plant = still_house()
  plant.request(Request { ..trip(7, 2, 4), liters: 321 })
  _ = jobs(edit plant)
  _ = plant.report_measurement(7, :opening_measurement, before)
  expect obey(edit plant).first_where(order => order is :start(_) | :stop(_))
    == :start(Task { transfer: 7, job: :pump, from: 2, to: 4, pump: 9, liters: 321 })
}

test "two transfers run at once, while a third waits for a pipe" {
  var plant = still_house()
  for request in [trip(1, 0, 3), trip(2, 2, 4), trip(3, 1, 3)] { plant.request(request) }
  expect jobs(edit plant) == "opening_measurement 1, opening_measurement 2" and plant.is_waiting(3)
  expect answer(edit plant, 2, [:opening_measurement]) == "pump 2"
  expect answer(edit plant, 1, [:opening_measurement, :pump, :drain]) == "closing_measurement 1"
  expect answer(edit plant, 1, [:closing_measurement]) == "opening_measurement 3"
  expect not plant.is_waiting(3)
}

test "a transfer keeps its route until its closing measurement, whatever else comes and goes" {
  var plant = still_house()
  plant.request(trip(1, 0, 3))
  expect answer(edit plant, 1, [:opening_measurement, :pump, :drain]) == "closing_measurement 1"
  for request in [trip(2, 1, 4), trip(3, 1, 3)] { plant.request(request) }
  _ = plant.cancel(each(1, 2, 3))
  expect plant.route(1) == [0, 5, 6, 7, 3] and jobs(edit plant) == ""
  expect plant.report_measurement(1, :closing_measurement, after)?.sent == 400
}

test "a request that could never run is refused" {
  var plant = still_house()
  plant.request(trip(1, 0, 3))
  plant.request(trip(2, 0, 3))
  expect plant.request(trip(each(1, 2), 2, 4)) fails :number_in_use
  (from, to) = each((0, 0), (0, 5), (6, 3), (-1, 3), (0, 11))
  expect plant.request(trip(3, from, to)) fails :not_two_vats
  expect plant.request(Request {
    ..trip(3, 2, 4),
    liters: each(0, -1, max_liters + 1),
  }) fails :bad_amount

  expect plant.request(trip(3, 3, 0)) fails :no_route
}

test "a report that wasn't asked for, or makes no sense, is refused" {
  var plant = still_house()
  plant.request(trip(1, 0, 3))
  expect plant.report_measurement(1, :opening_measurement, before) fails :not_ordered
  expect jobs(edit plant) == "opening_measurement 1"
  expect plant.report_valve(each(-1, 11), :open) fails :no_such_valve
  expect plant.report_ended(2, :pump) fails :no_such_transfer
  expect plant.report_measurement(2, :opening_measurement, before) fails :no_such_transfer
  expect plant.report_ended(1, each(Job.all)) fails :not_ordered
  expect plant.report_measurement(1, :closing_measurement, before) fails :not_ordered
  bad = each(Measurement { from: -1, to: 0 }, Measurement { from: 0, to: max_liters + 1 })
  expect plant.report_measurement(1, :opening_measurement, bad) fails :bad_amount
  expect answer(edit plant, 1, [:opening_measurement]) == "pump 1"
  expect plant.report_measurement(1, :pump, before) fails :not_ordered
}

test "a side branch isn't confirmed by a report that comes before its new order" {
  var plant = still_house()
  plant.request(trip(1, 0, 3))
  _ = jobs(edit plant)
  _ = plant.report_measurement(1, :opening_measurement, before)
  branches = [1, 5, 9]
  for valve in branches { plant.report_valve(valve, :shut) }
  for valve in branches { expect plant.next_order() == :shut_valve(valve) }
  slow = each(1, 5, 9)
  for valve in branches {
    if valve != slow { plant.report_valve(valve, :shut) }
  }

  expect plant.next_order() is none
  plant.report_valve(slow, :shut)
  expect jobs(edit plant) == "pump 1"
}

// This is about rinses, but it's here because no other file can see a plant's fields.
test "a fault on an open route makes all of its pipes suspect" {
  var plant = both_pumping()
  plant.report_valve(0, :unknown)
  plant.report_valve(0, :open)
  _ = answer(edit plant, 1, [:pump, :drain, :closing_measurement])
  expect plant.residues.by_place[each(5, 6, 7)] == :unknown
}
