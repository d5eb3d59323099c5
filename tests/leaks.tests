// How soon a leak on or beside a held route is shut off.

import ../src/order { Job }
import ../src/valves { Position }
import ./helpers { orders, pump_on_short_route, transfer, two_line_plant, wind_up }

test "a vat's valve that opens during a rinse is ordered shut while the rinse is stopping" {
  var plant = two_line_plant(are_pipes_clean: false)
  plant.request(transfer)
  expect orders(edit plant) == "rinse"
  plant.report_valve(0, :open)
  expect orders(edit plant, silent: [0]) == "stop rinse, shut 0"
  is_valve_first = each(true, false)
  if is_valve_first { plant.report_valve(0, :shut) } else { plant.report_ended(1, :rinse) }
  expect orders(edit plant) == ""
  if is_valve_first { plant.report_ended(1, :rinse) } else { plant.report_valve(0, :shut) }
  expect orders(edit plant) == "rinse"
}

test "so is one that opens during a drain" {
  var plant = two_line_plant()
  pump_on_short_route(edit plant)
  plant.report_ended(1, :pump)
  expect orders(edit plant) == "shut 0, drain"
  plant.report_valve(0, :open)
  expect orders(edit plant) == "stop drain, shut 0"
  plant.report_ended(1, :drain)
  expect orders(edit plant) == "drain"
}

test "so is any valve of the route that isn't shut during a measurement" {
  var plant = two_line_plant()
  job = each(Job.opening_measurement, Job.closing_measurement)
  if job is :opening_measurement {
    plant.request(transfer)
    expect orders(edit plant) == "opening_measurement"
  } else {
    pump_on_short_route(edit plant)
    wind_up(edit plant)
  }

  valve = each(0..4)
  plant.report_valve(valve, each(Position.unknown, Position.open))
  expect orders(edit plant) == "stop {job.name}, shut {valve}"
}

test "a valve that the pump needs open is left alone until the pump has stopped" {
  var plant = two_line_plant()
  pump_on_short_route(edit plant)
  plant.report_valve(2, :shut)
  expect orders(edit plant) == "stop pump"
  plant.report_ended(1, :pump)
  expect orders(edit plant) == "shut 0, open 2, drain"
}
