// Which valves a closing measurement waits for.

import ../src/record { Request }
import ./helpers { close, measure_opening, orders, second_transfer, transfer }
import ./plants { pump_on_short_route, two_line_plant, waiting_for }

test "a transfer ends while a side branch is jammed open, if there's nothing to drain" {
  var plant = two_line_plant()
  plant.request(transfer)
  measure_opening(edit plant)
  expect orders(edit plant, silent: [1]) == "shut 4, shut 8, shut 9, open 1, open 2, open 3"
  plant.report_valve(9, :open)
  expect orders(edit plant, jammed: [9]) == "shut 9, shut 1, shut 2, shut 3, closing_measurement"
  expect close(edit plant, 9000, 0) == (:valve_fault(9), 0, 0, 0)
  plant.declare(0, 5)
  expect orders(edit plant) == ""
}

test "the closing measurement waits for a silent valve of either vat" {
  valve = each(4, 8)
  var plant = waiting_for(valve)
  plant.take_out_of_service(valve)
  expect plant.cancel(1) and orders(edit plant, silent: [valve]) == "shut {valve}"
  plant.report_valve(valve, :shut)
  expect orders(edit plant) == "closing_measurement"
}

test "after the drain, it waits for the route's own valves and for any rinse, but for no other" {
  var plant = two_line_plant()
  pump_on_short_route(edit plant)
  is_rinse_due = each(false, true)
  if is_rinse_due { plant.request(Request { ..second_transfer, liquid: 2 }) }

  plant.report_ended(1, :pump)
  expect orders(edit plant) == "shut 0, drain"
  plant.report_ended(1, :drain)
  plant.report_valve(9, :open)
  expect orders(edit plant, silent: [2], jammed: [9]) == "shut 9, shut 1, shut 2, shut 3"
  plant.report_valve(2, :shut)
  expect orders(edit plant) == if is_rinse_due { "" } else { "closing_measurement" }
}

test "a transfer doesn't wait on an order that an ended one left to a stocktake" {
  var plant = two_line_plant()
  plant.request_stocktake(7, 2)
  expect orders(edit plant) == "stocktake"
  plant.request(transfer)
  measure_opening(edit plant)
  expect orders(edit plant, silent: [9]) == "shut 4, shut 8, shut 9"
  expect plant.cancel(1) and orders(edit plant, silent: [9]) == "shut 9, closing_measurement"
  _ = close(edit plant, 9000, 0)
  plant.report_stocktake(7, 5000)
  plant.request(second_transfer)
  expect orders(edit plant) == "shut 9, opening_measurement"
}
