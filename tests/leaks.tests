// How soon a leak on or beside a held route is shut off.

import ../pipework { Plant }
import ../src/order { Job }
import ../src/valves { Position }
import ./helpers { close, orders, transfer, wind_up }
import ./plants { pump_on_short_route, two_line_plant }

test "a vat's valve that opens during a rinse is ordered shut while the rinse is stopping" {
  var plant = two_line_plant(are_pipes_clean: false)
  plant.request(transfer)
  expect orders(edit plant) == "rinse"
  plant.report_valve(0, :open)
  expect orders(edit plant, silent: [0]) == "stop rinse, shut 0"
  is_valve_first = each(true, false)
  if is_valve_first { plant.report_valve(0, :shut) } else { plant.report_ended(1, :rinse) }
  expect orders(edit plant) == ""
  if is_valve_first { plant.report_ended(1, :rinse) } else { plant.report_valve(0, :shut) }
  expect orders(edit plant) == "rinse"
}

test "a vat's valve that opens during a drain is ordered shut while the drain is stopping" {
  var plant = two_line_plant()
  pump_on_short_route(edit plant)
  plant.report_ended(1, :pump)
  expect orders(edit plant) == "shut 0, drain"
  plant.report_valve(0, :open)
  expect orders(edit plant) == "stop drain, shut 0"
  plant.report_ended(1, :drain)
  expect orders(edit plant) == "drain"
}

test "any valve of the route that strays during a measurement is ordered shut while that's stopping" {
  var plant = two_line_plant()
  job = each(Job.opening_measurement, Job.closing_measurement)
  if job is :opening_measurement {
    plant.request(transfer)
    expect orders(edit plant) == "opening_measurement"
  } else {
    pump_on_short_route(edit plant)
    wind_up(edit plant)
  }

  valve = each(0..4)
  plant.report_valve(valve, each(Position.unknown, Position.open))
  expect orders(edit plant) == "stop {job.name}, shut {valve}"
}

test "a valve that the pump needs open is left alone until the pump has stopped" {
  var plant = two_line_plant()
  pump_on_short_route(edit plant)
  plant.report_valve(2, :shut)
  expect orders(edit plant) == "stop pump"
  plant.report_ended(1, :pump)
  expect orders(edit plant) == "shut 0, open 2, drain"
}

// Returns a plant whose pump has been told to stop, since valve 9 has opened and jammed.
fn jammed_while_pumping() -> Plant {
  var plant = two_line_plant()
  pump_on_short_route(edit plant)
  plant.report_valve(9, :open)
  expect orders(edit plant, jammed: [9]) == "stop pump, shut 9"
  plant
}

test "the route is shut while a jammed branch holds up the drain, and then opened for it" {
  var plant = jammed_while_pumping()
  if each(false, true) { plant.report_valve(9, :unknown) }
  plant.report_ended(1, :pump)
  expect orders(edit plant) == "shut 0, shut 1, shut 2, shut 3"
  plant.report_valve(9, :shut)
  expect orders(edit plant) == "open 1, open 2, open 3, drain"
  plant.report_ended(1, :drain)
  expect orders(edit plant) == "shut 1, shut 2, shut 3, closing_measurement"
  expect close(edit plant, 8700, 340) == (:valve_fault(9), 300, 340, -40)
}

test "the route stays open for the drain if the branch shuts before the pump has stopped" {
  var plant = jammed_while_pumping()
  plant.report_valve(9, :shut)
  expect orders(edit plant) == ""
  wind_up(edit plant)
}

test "nothing is opened again until the branch and the whole route are confirmed shut" {
  var plant = jammed_while_pumping()
  plant.report_ended(1, :pump)
  slow = each(0..4)
  expect orders(edit plant, silent: [slow]) == "shut 0, shut 1, shut 2, shut 3"
  plant.report_valve(9, :shut)
  expect orders(edit plant) == ""
  if each(false, true) {
    expect plant.cancel(1) and orders(edit plant, silent: [slow]) == "shut {slow}"
  }

  plant.report_valve(slow, :shut)
  expect orders(edit plant) == "open 1, open 2, open 3, drain"
}

test "the route is shut each time that a branch opens before the drain is done" {
  var plant = two_line_plant()
  pump_on_short_route(edit plant)
  plant.report_ended(1, :pump)
  expect orders(edit plant) == "shut 0, drain"
  plant.report_valve(9, :open)
  expect orders(edit plant, jammed: [9]) == "stop drain, shut 9"
  plant.report_ended(1, :drain)
  expect orders(edit plant) == "shut 1, shut 2, shut 3"
  plant.report_valve(9, :shut)
  expect orders(edit plant, silent: [3]) == "open 1, open 2, open 3"
  plant.report_valve(9, :unknown)
  expect orders(edit plant, silent: [9]) == "shut 9, shut 1, shut 2, shut 3"
  plant.report_valve(9, :shut)
  expect orders(edit plant) == "open 1, open 2, open 3, drain"
}
