// What's ordered and recorded when a valve moves by itself.

import ../src/order { Job, Task }
import ../src/valves { Position }
import ./helpers { close, jobs, obey_next, orders, second_transfer, transfer, wind_up }
import ./plants {
  after, answer, before, both_pumping, measured_plant, proving_plant, pump_on_short_route,
  pumping_plant, shut_plant, still_house, trip, two_line_plant, unreported_plant,
}

test "a valve with no transfer beside it is ordered shut, once each time that it strays" {
  var plant = shut_plant()
  plant.report_valve(4, :open)
  expect orders(edit plant, jammed: [4]) == "shut 4"
  plant.report_valve(4, :shut)
  expect orders(edit plant) == ""
  plant.report_valve(4, :unknown)
  expect orders(edit plant) == "shut 4"
}

test "a valve is ordered shut on its first report, and not before it" {
  var plant = unreported_plant()
  expect orders(edit plant) == ""
  plant.report_valve(4, each(Position.open, Position.unknown))
  expect orders(edit plant) == "shut 4"
}

test "what the sending vat lets out while the route is being proved is drained and measured" {
  var plant = proving_plant()
  plant.report_valve(0, :open)
  expect orders(edit plant, silent: [0]) == "shut 0"
  answers: List<(Int, Position)> = each([(0, :shut), (3, :open)], [(3, :open), (0, :shut)])
  for (valve, position) in answers {
    expect orders(edit plant) == ""
    plant.report_valve(valve, position)
  }

  expect orders(edit plant) == "drain"
  plant.report_ended(1, :drain)
  expect orders(edit plant) == "shut 1, shut 2, shut 3, closing_measurement"
  expect close(edit plant, 8960, 40) == (:valve_fault(0), 40, 40, 0)
}

test "a drain after the sending vat's valve strays has the route opened, and comes before a rinse" {
  var plant = measured_plant()
  plant.request(second_transfer)
  plant.report_valve(0, each(Position.open, Position.unknown))
  if each(false, true) { plant.report_valve(4, :open) }
  if each(false, true) { expect plant.cancel(1) }
  expect orders(edit plant) == "shut 4, shut 0, open 1, open 2, open 3, drain"
  plant.report_ended(1, :drain)
  expect orders(edit plant) == "shut 1, shut 2, shut 3, rinse"
  plant.report_ended(1, :rinse)
  expect orders(edit plant) == "closing_measurement"
  expect close(edit plant, 8960, 38) == (:valve_fault(0), 40, 38, 2)
}

test "there's no drain if a side branch breaks off the proving" {
  var plant = proving_plant()
  plant.report_valve(4, :open)
  expect orders(edit plant) == "shut 4, shut 1, shut 2, shut 3, closing_measurement"
  expect close(edit plant, 9000, 0) == (:valve_fault(4), 0, 0, 0)
}

test "there's no drain if the sending vat's valve is only the second to stray" {
  var plant = proving_plant()
  for valve in [4, 0] { plant.report_valve(valve, :open) }
  expect orders(edit plant) == "shut 4, shut 0, shut 1, shut 2, shut 3, closing_measurement"
  expect close(edit plant, 8990, 0) == (:valve_fault(4), 10, 0, 10)
}

test "a valve that strays before the opening measurement isn't in the record" {
  var plant = still_house()
  plant.request(trip(1, 0, 3))
  plant.report_valve(1, :open)
  plant.report_valve(1, :shut)
  _ = answer(edit plant, 1, [:rinse, :opening_measurement, :pump, :drain])
  expect plant.report_measurement(1, :closing_measurement, after)?.outcome == :pumped
}

test "a side branch that opens just after it was ordered shut is ordered shut again" {
  var plant = still_house()
  plant.request(trip(1, 0, 3))
  _ = jobs(edit plant)
  _ = plant.report_measurement(1, :opening_measurement, before)
  expect plant.next_order() == :shut_valve(1)
  plant.report_valve(1, :open)
  expect jobs(edit plant) == "closing_measurement 1"
}

test "a fault while the route is being opened ends the transfer, with a drain only if it's wet" {
  (order_count, expected) =
    each((4, "shut 1, shut 2, shut 3, closing_measurement"), (5, "shut 0, drain"))
  var plant = measured_plant()
  for _ in 0..order_count { _ = obey_next(edit plant) }
  plant.report_valve(4, :unknown)
  expect orders(edit plant) == "shut 4, {expected}"
}

test "a branch that opens stops the pump, and is shut without waiting for it" {
  var plant = pumping_plant()
  plant.report_valve(4, :open)
  expect orders(edit plant) == "stop pump, shut 4"
  wind_up(edit plant)
  expect close(edit plant, 8900, 80) == (:valve_fault(4), 100, 80, 20)
}

test "a route valve that shuts stops the pump, and is opened again only for draining" {
  var plant = pumping_plant()
  plant.report_valve(3, :shut)
  expect orders(edit plant) == "stop pump"
  plant.report_ended(1, :pump)
  expect orders(edit plant) == "shut 0, open 3, drain"
}

test "a drain that's broken off is done again" {
  var plant = pumping_plant()
  plant.report_ended(1, :pump)
  _ = orders(edit plant)
  plant.report_valve(0, :unknown)
  expect orders(edit plant) == "stop drain, shut 0"
  plant.report_ended(1, :drain)
  expect orders(edit plant) == "drain"
}

test "a stray valve stops each pump that's beside it, even if it's back in place by then" {
  (valve, expected) = each((1, "stop pump 1"), (5, "stop pump 1, stop pump 2"))
  var plant = both_pumping()
  plant.report_valve(valve, :unknown)
  plant.report_valve(valve, :shut)
  expect jobs(edit plant) == expected
}

test "a stop comes before an older transfer's orders" {
  var plant = both_pumping()
  plant.report_ended(1, :pump)
  plant.report_valve(7, :shut)
  expect plant.next_order() is some(:stop(Task { transfer: 2, job: :pump, pump: 9, .. }))
}

test "a valve away from every route is ordered shut after a stop, and before other orders" {
  var plant = still_house()
  plant.request(trip(1, 0, 3))
  expect answer(edit plant, 1, [:opening_measurement]) == "pump 1"
  for valve in [6, 1] { plant.report_valve(valve, :open) }
  expect plant.next_order() is some(:stop(Task { transfer: 1, job: :pump, .. }))
  expect plant.next_order() == :shut_valve(6)
  expect plant.next_order() == :shut_valve(1)
}

test "a measurement doesn't count if a valve moved while it was being taken" {
  var plant = still_house()
  plant.request(trip(1, 0, 3))
  expect jobs(edit plant) == "opening_measurement 1"
  plant.report_valve(9, :open)
  expect answer(edit plant, 1, [:opening_measurement]) == "opening_measurement 1"
  expect answer(edit plant, 1, [:opening_measurement, :pump, :drain]) == "closing_measurement 1"
  plant.report_valve(0, :open)
  expect plant.report_measurement(1, :closing_measurement, after) is none
  expect jobs(edit plant) == "closing_measurement 1"
  expect plant.report_measurement(1, :closing_measurement, after)?.outcome == :valve_fault(0)
}

test "a vat's valve that opens during a rinse is ordered shut while the rinse is stopping" {
  var plant = two_line_plant(are_pipes_clean: false)
  plant.request(transfer)
  expect orders(edit plant) == "rinse"
  plant.report_valve(0, :open)
  expect orders(edit plant, silent: [0]) == "stop rinse, shut 0"
  is_valve_first = each(true, false)
  if is_valve_first { plant.report_valve(0, :shut) } else { plant.report_ended(1, :rinse) }
  expect orders(edit plant) == ""
  if is_valve_first { plant.report_ended(1, :rinse) } else { plant.report_valve(0, :shut) }
  expect orders(edit plant) == "rinse"
}

test "a vat's valve that opens during a drain is ordered shut while the drain is stopping" {
  var plant = two_line_plant()
  pump_on_short_route(edit plant)
  plant.report_ended(1, :pump)
  expect orders(edit plant) == "shut 0, drain"
  plant.report_valve(0, :open)
  expect orders(edit plant) == "stop drain, shut 0"
  plant.report_ended(1, :drain)
  expect orders(edit plant) == "drain"
}

test "any valve of the route that strays during a measurement is ordered shut while that's stopping" {
  var plant = two_line_plant()
  job = each(Job.opening_measurement, Job.closing_measurement)
  if job is :opening_measurement {
    plant.request(transfer)
    expect orders(edit plant) == "opening_measurement"
  } else {
    pump_on_short_route(edit plant)
    wind_up(edit plant)
  }

  valve = each(0..4)
  plant.report_valve(valve, each(Position.unknown, Position.open))
  expect orders(edit plant) == "stop {job.name}, shut {valve}"
}

test "a valve that the pump needs open is left alone until the pump has stopped" {
  var plant = two_line_plant()
  pump_on_short_route(edit plant)
  plant.report_valve(2, :shut)
  expect orders(edit plant) == "stop pump"
  plant.report_ended(1, :pump)
  expect orders(edit plant) == "shut 0, open 2, drain"
}
