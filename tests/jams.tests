// What waits for a valve that doesn't obey, because it's silent or jammed, and what goes on.

import ../pipework { Plant }
import ../src/record { Measurement, Request }
import ../src/valves { Position }
import ./helpers {
  close, entries, jobs, measure_opening, obey, orders, second_transfer, transfer, wind_up,
}
import ./plants {
  five_vat_plant, outlet_to_a, outlet_to_b, pump_on_short_route, shut_plant, still_house, trip,
  two_line_plant, waiting_for,
}

test "a jammed valve is ordered shut again by a transfer beside it, and again after its cancel" {
  var plant = shut_plant()
  plant.report_valve(4, :open)
  expect orders(edit plant, jammed: [4]) == "shut 4"
  plant.request(transfer)
  expect orders(edit plant, jammed: [4]) == "shut 4"
  expect not plant.cancel(1)
  expect orders(edit plant, jammed: [4]) == "shut 4"
}

test "a transfer doesn't wait on an order to shut that it didn't give, or repeat one that was obeyed" {
  var plant = shut_plant()
  plant.report_valve(4, :open)
  expect orders(edit plant, silent: [4]) == "shut 4"
  has_obeyed = each(false, true)
  if has_obeyed { plant.report_valve(4, :shut) }
  plant.request(transfer)
  expect orders(edit plant) == if has_obeyed { "rinse" } else { "shut 4, rinse" }
}

test "a new transfer orders a valve that jammed for the one before it" {
  var plant = still_house()
  plant.report_valve(1, :open)
  plant.request(trip(1, 0, 3))
  expect plant.next_order() == :shut_valve(1)
  plant.report_valve(1, each(Position.open, Position.unknown))
  expect plant.next_order() is none and not plant.cancel(1)
  plant.request(trip(2, 0, 3))
  expect jobs(edit plant) == "rinse 2"
}

test "a transfer doesn't wait on an order that an ended one left to a stocktake" {
  var plant = two_line_plant()
  plant.request_stocktake(7, 2)
  expect orders(edit plant) == "stocktake"
  plant.request(transfer)
  measure_opening(edit plant)
  expect orders(edit plant, silent: [9]) == "shut 4, shut 8, shut 9"
  expect plant.cancel(1) and orders(edit plant, silent: [9]) == "shut 9, closing_measurement"
  _ = close(edit plant, 9000, 0)
  plant.report_stocktake(7, 5000)
  plant.request(second_transfer)
  expect orders(edit plant) == "shut 9, opening_measurement"
}

test "a transfer ends while a side branch is jammed open, if there's nothing to drain" {
  var plant = two_line_plant()
  plant.request(transfer)
  measure_opening(edit plant)
  expect orders(edit plant, silent: [1]) == "shut 4, shut 8, shut 9, open 1, open 2, open 3"
  plant.report_valve(9, :open)
  expect orders(edit plant, jammed: [9]) == "shut 9, shut 1, shut 2, shut 3, closing_measurement"
  expect close(edit plant, 9000, 0) == (:valve_fault(9), 0, 0, 0)
  plant.declare(0, 5)
  expect orders(edit plant) == ""
}

test "the closing measurement waits for a silent valve of either vat" {
  valve = each(4, 8)
  var plant = waiting_for(valve)
  plant.take_out_of_service(valve)
  expect plant.cancel(1) and orders(edit plant, silent: [valve]) == "shut {valve}"
  plant.report_valve(valve, :shut)
  expect orders(edit plant) == "closing_measurement"
}

test "a closing measurement waits for the route's valves and any rinse, but not a distant branch" {
  var plant = two_line_plant()
  pump_on_short_route(edit plant)
  is_rinse_due = each(false, true)
  if is_rinse_due { plant.request(Request { ..second_transfer, liquid: 2 }) }

  plant.report_ended(1, :pump)
  expect orders(edit plant) == "shut 0, drain"
  plant.report_ended(1, :drain)
  plant.report_valve(9, :open)
  expect orders(edit plant, silent: [2], jammed: [9]) == "shut 9, shut 1, shut 2, shut 3"
  plant.report_valve(2, :shut)
  expect orders(edit plant) == if is_rinse_due { "" } else { "closing_measurement" }
}

// Returns a plant whose pump has been told to stop, since valve 9 has opened and jammed.
fn jammed_while_pumping() -> Plant {
  var plant = two_line_plant()
  pump_on_short_route(edit plant)
  plant.report_valve(9, :open)
  expect orders(edit plant, jammed: [9]) == "stop pump, shut 9"
  plant
}

test "the route is shut while a jammed branch holds up the drain, and then opened for it" {
  var plant = jammed_while_pumping()
  if each(false, true) { plant.report_valve(9, :unknown) }
  plant.report_ended(1, :pump)
  expect orders(edit plant) == "shut 0, shut 1, shut 2, shut 3"
  plant.report_valve(9, :shut)
  expect orders(edit plant) == "open 1, open 2, open 3, drain"
  plant.report_ended(1, :drain)
  expect orders(edit plant) == "shut 1, shut 2, shut 3, closing_measurement"
  expect close(edit plant, 8700, 340) == (:valve_fault(9), 300, 340, -40)
}

test "the route stays open for the drain if a jammed branch shuts before the pump has stopped" {
  var plant = jammed_while_pumping()
  plant.report_valve(9, :shut)
  expect orders(edit plant) == ""
  wind_up(edit plant)
}

test "a route that was shut for a leak stays shut until it and the branch are all confirmed" {
  var plant = jammed_while_pumping()
  plant.report_ended(1, :pump)
  slow = each(0..4)
  expect orders(edit plant, silent: [slow]) == "shut 0, shut 1, shut 2, shut 3"
  plant.report_valve(9, :shut)
  expect orders(edit plant) == ""
  if each(false, true) {
    expect plant.cancel(1) and orders(edit plant, silent: [slow]) == "shut {slow}"
  }

  plant.report_valve(slow, :shut)
  expect orders(edit plant) == "open 1, open 2, open 3, drain"
}

test "the route is shut each time that a branch opens before the drain is done" {
  var plant = two_line_plant()
  pump_on_short_route(edit plant)
  plant.report_ended(1, :pump)
  expect orders(edit plant) == "shut 0, drain"
  plant.report_valve(9, :open)
  expect orders(edit plant, jammed: [9]) == "stop drain, shut 9"
  plant.report_ended(1, :drain)
  expect orders(edit plant) == "shut 1, shut 2, shut 3"
  plant.report_valve(9, :shut)
  expect orders(edit plant, silent: [3]) == "open 1, open 2, open 3"
  plant.report_valve(9, :unknown)
  expect orders(edit plant, silent: [9]) == "shut 9, shut 1, shut 2, shut 3"
  plant.report_valve(9, :shut)
  expect orders(edit plant) == "open 1, open 2, open 3, drain"
}

test "the record says pumped, and nothing names a sending vat's valve that's only slow to shut" {
  var plant = two_line_plant()
  pump_on_short_route(edit plant)
  plant.report_ended(1, :pump)
  expect orders(edit plant, jammed: [0]) == "shut 0"
  plant.report_valve(0, :shut)
  expect orders(edit plant) == "drain"
  plant.report_ended(1, :drain)
  expect orders(edit plant) == "shut 1, shut 2, shut 3, closing_measurement"
  expect close(edit plant, 7000, 1997) == (:pumped, 2000, 1997, 3)
  expect entries(edit plant) == [
    "(0, first, 9000, 9000) by 1",
    "(1, first, 0, 0) by 1",
    "(0, sent, -2000, 7000) by 1",
    "(1, received, 1997, 1997) by 1",
  ]
}

test "a route valve that sticks shut holds up the drain and holds the vats, until it opens" {
  var plant = two_line_plant()
  pump_on_short_route(edit plant)
  plant.report_valve(2, :shut)
  expect orders(edit plant) == "stop pump"
  plant.report_ended(1, :pump)
  expect orders(edit plant, silent: [2]) == "shut 0, open 2"
  plant.take_out_of_service(2)
  expect orders(edit plant) == ""
  expect plant.cancel(1) and orders(edit plant, silent: [2]) == "open 2"
  expect plant.declare(0, 100) fails :vat_held
  plant.report_valve(2, :open)
  expect orders(edit plant) == "drain"
  plant.report_ended(1, :drain)
  expect orders(edit plant) == "shut 1, shut 2, shut 3, closing_measurement"
  expect close(edit plant, 8700, 298) == (:valve_fault(2), 300, 298, 2)
}

test "a silent branch that one transfer has ordered shut holds up another's drain, but not its pump" {
  var plant = five_vat_plant()
  plant.request(transfer)
  measure_opening(edit plant)
  expect jobs(edit plant) == "pump 1"
  plant.request(Request { ..second_transfer, from: 2, to: 3 })
  expect plant.route(2) == [2, 8, 9, 10, 3] and jobs(edit plant) == "opening_measurement 2"
  _ = plant.report_measurement(2, :opening_measurement, Measurement { from: 9000, to: 0 })

  shared = outlet_to_a(2)
  given = obey(edit plant, silent: [shared])
  expect given.has(:shut_valve(shared)) and given.all(order => order is :shut_valve(_))
  plant.report_ended(1, :pump)
  expect orders(edit plant) == "shut {outlet_to_a(0)}"
  plant.report_valve(shared, :shut)
  expect orders(edit plant) == "drain, open 2, open 3, open 21, open {outlet_to_b(2)}, pump"
}
