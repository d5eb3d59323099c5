// Taking a valve out of service, and putting it back.

import ../pipework { Plant }
import ../src/book { Book }
import ../src/record { Request }
import ../src/valves { Position }
import ./helpers {
  close, entries, finish, measure_opening, orders, second_transfer, transfer, wind_up,
}
import ./plants {
  five_vat_plant, long_route, outlet_to_a, outlet_to_b, pump_on_short_route, short_route,
  two_line_plant,
}

const orders_on_long_route: List<Text> = [
  "opening_measurement",
  "shut 0, shut 3, open 5, open 6, open 7, open 8, open 4, pump",
  "shut 4, drain",
  "shut 5, shut 6, shut 7, shut 8, closing_measurement",
]

test "a route avoids a valve until it's put back" {
  var plant = two_line_plant()
  plant.take_out_of_service(1)
  plant.request(transfer)
  expect plant.route(1) == long_route and finish(edit plant, 1) == orders_on_long_route
  plant.put_back_in_service(1)
  plant.request(second_transfer)
  expect plant.route(2) == short_route and orders(edit plant) == "opening_measurement"
}

test "a transfer keeps its route through a valve that won't open, and the next one avoids it" {
  var plant = two_line_plant()
  plant.request(transfer)
  measure_opening(edit plant)
  expect orders(edit plant, silent: [1]) == "shut 4, shut 8, shut 9, open 1, open 2, open 3"
  plant.report_valve(1, :shut)
  plant.take_out_of_service(1)
  plant.request(second_transfer)
  expect plant.route(1) == short_route and plant.is_waiting(2) and orders(edit plant) == ""
  expect plant.cancel(1) and orders(edit plant) == "shut 1, shut 2, shut 3, closing_measurement"
  expect close(edit plant, 9000, 0) == (:canceled, 0, 0, 0)
  expect plant.route(2) == long_route
}

test "a request with no route in service waits in its turn, and starts when a valve is put back" {
  var plant = two_line_plant()
  for valve in [1, 6] { plant.take_out_of_service(valve) }
  plant.request(transfer)
  plant.request_stocktake(7, 0)
  expect plant.is_waiting(1) and plant.is_waiting(7) and orders(edit plant) == ""
  expect plant.request(Request { ..second_transfer, from: 1, to: 0 }) fails :no_route
  plant.put_back_in_service(6)
  expect plant.route(1) == long_route and plant.is_waiting(7)
  expect finish(edit plant, 1) == orders_on_long_route
  expect orders(edit plant) == "stocktake"
}

test "a request with no route in service leaves a third vat free, and its own once it's canceled" {
  var plant = two_line_plant()
  plant.take_out_of_service(9)
  plant.request(Request { ..second_transfer, from: 2 })
  plant.request_stocktake(7, 0)
  plant.request_stocktake(8, 2)
  expect plant.route(7) == [0] and plant.is_waiting(8)
  expect not plant.cancel(2) and plant.route(8) == [2]
}

test "only a valve that exists can be taken out or put back, and doing it twice changes nothing" {
  var plant = two_line_plant()
  for valve in [-1, 10] {
    expect plant.take_out_of_service(valve) fails :no_such_valve
    expect plant.put_back_in_service(valve) fails :no_such_valve
    expect plant.is_out_of_service(valve) fails :no_such_valve
  }

  plant.put_back_in_service(2)
  for _ in 0..2 { plant.take_out_of_service(1) }
  for valve in 0..10 { expect plant.is_out_of_service(valve) == (valve == 1) }
  plant.put_back_in_service(1)
  expect not plant.is_out_of_service(1)
  expect orders(edit plant) == "" and entries(edit plant).is_empty()
  plant.request(transfer)
  expect plant.route(1) == short_route
}

test "a pump runs on if its valve is taken out, with no rinse for a liquid that will go another way" {
  var plant = two_line_plant()
  pump_on_short_route(edit plant)
  plant.request(Request { ..second_transfer, liquid: 2 })
  plant.take_out_of_service(1)
  expect plant.is_waiting(2) and orders(edit plant) == ""
  wind_up(edit plant)
  expect close(edit plant, 8500, 497) == (:pumped, 500, 497, 3)
  expect plant.route(2) == long_route and orders(edit plant) == "opening_measurement"
}

test "the next liquid has its own rinse if a valve that's put back after the drain gives it the pipes" {
  var plant = two_line_plant()
  pump_on_short_route(edit plant)
  plant.request(Request { ..second_transfer, liquid: 2 })
  plant.take_out_of_service(1)
  wind_up(edit plant)
  plant.put_back_in_service(1)
  _ = close(edit plant, 8500, 497)
  expect plant.route(2) == short_route and orders(edit plant) == "rinse"
}

test "taking out a vat's valve and putting it back isn't a stray" {
  var plant = two_line_plant()
  plant.request_stocktake(7, 0)
  expect orders(edit plant) == "stocktake"
  plant.take_out_of_service(0)
  plant.put_back_in_service(0)
  expect orders(edit plant) == "" and plant.book(0) == Book {}
  plant.report_stocktake(7, 9000)
  pump_on_short_route(edit plant)
}

test "a side branch that's out of service still has to be confirmed shut before the pump starts" {
  var plant = two_line_plant()
  for valve in [9, 6] { plant.take_out_of_service(valve) }
  plant.request(transfer)
  measure_opening(edit plant)
  expect orders(edit plant, silent: [9]) == "shut 4, shut 8, shut 9"
  plant.report_valve(9, :shut)
  expect orders(edit plant) == "open 1, open 2, open 3, open 0, pump"
  plant.report_valve(9, each(Position.open, Position.unknown))
  expect orders(edit plant) == "stop pump, shut 9"
}

test "a valve that's out of service and stuck open is ordered shut, and its vat isn't measured" {
  var plant = two_line_plant()
  plant.take_out_of_service(9)
  plant.report_valve(9, :open)
  expect orders(edit plant, jammed: [9]) == "shut 9" and plant.book(2).suspect == 9
  plant.request_stocktake(7, 2)
  expect orders(edit plant, jammed: [9]) == "shut 9"

  // The other line can still be used.
  plant.request(transfer)
  expect plant.route(1) == long_route and finish(edit plant, 1) == orders_on_long_route
}

test "a route keeps clear of a bad side branch, unless none can" {
  var plant = two_line_plant()
  plant.take_out_of_service(9)
  plant.request(transfer)
  expect plant.route(1) == long_route and finish(edit plant, 1) == orders_on_long_route
  plant.take_out_of_service(6)
  plant.request(transfer)
  expect plant.route(1) == short_route
  measure_opening(edit plant)
  expect orders(edit plant, silent: [9]) == "shut 4, shut 8, shut 9"
  plant.report_valve(9, :shut)
  expect orders(edit plant) == "open 1, open 2, open 3, open 0, pump"
}

test "a transfer that's canceled for a silent side branch can be asked for again, clear of it" {
  var plant = two_line_plant()
  plant.request(transfer)
  measure_opening(edit plant)
  expect orders(edit plant, silent: [9]) == "shut 4, shut 8, shut 9"
  plant.take_out_of_service(9)
  expect plant.cancel(1)
  plant.request(second_transfer)
  expect orders(edit plant, silent: [9]) == "shut 9, closing_measurement"
  expect close(edit plant, 9000, 0) == (:canceled, 0, 0, 0)
  expect plant.route(2) == long_route and finish(edit plant, 2, silent: [9]) == orders_on_long_route
  plant.put_back_in_service(9)
  plant.request(Request { ..transfer, transfer: 3 })
  expect plant.route(3) == short_route and orders(edit plant, silent: [9]) == "shut 9"
}

test "pipes aren't rinsed for a liquid that will keep clear of their bad side branch" {
  var plant = two_line_plant()
  pump_on_short_route(edit plant)
  plant.request(Request { ..second_transfer, liquid: 2 })
  plant.take_out_of_service(9)
  wind_up(edit plant)
  _ = close(edit plant, 8500, 497)
  expect plant.route(2) == long_route and orders(edit plant) == "opening_measurement"
}

test "a bad valve that touches only a route's vats leaves it clear" {
  var plant = two_line_plant()
  plant.take_out_of_service(each(4, 8))
  plant.request(transfer)
  expect plant.route(1) == short_route
}

// Returns the plant with five vats. Vat 4's outlet to line A is out of service, so transfer 1 has
// line B, and transfer 2 is waiting.
fn waiting_for_line_b() -> Plant {
  var plant = five_vat_plant()
  plant.take_out_of_service(outlet_to_a(4))
  plant.request(transfer)
  plant.request(Request { ..second_transfer, from: 2, to: 3 })
  expect plant.route(1) == [0, 8, 9, 10, 1] and plant.is_waiting(2)
  plant
}

test "a request waits for a clear route, though another is free" {
  var plant = waiting_for_line_b()
  _ = finish(edit plant, 1)
  expect plant.route(2) == [2, 8, 9, 10, 3]
}

test "a request that waits for a clear route gets a free one that becomes clear, or any if none is" {
  var plant = waiting_for_line_b()
  if each(true, false) {
    plant.put_back_in_service(outlet_to_a(4))
  } else {
    plant.take_out_of_service(outlet_to_b(4))
  }

  expect plant.route(2) == [2, 5, 6, 7, 3] and plant.route(1) == [0, 8, 9, 10, 1]
  expect orders(edit plant) == "opening_measurement, opening_measurement"
}

test "a wait for a valve that's out of service spreads to other vats, through the queue" {
  var plant = five_vat_plant()
  for valve in [outlet_to_a(0), outlet_to_b(0)] { plant.take_out_of_service(valve) }
  for number in 1..=3 {
    plant.request(Request { ..transfer, transfer: number, from: number - 1, to: number })
  }

  plant.request_stocktake(7, 3)
  plant.request_stocktake(8, 4)
  expect [1, 2, 3, 7].all(number => plant.is_waiting(number)) and plant.route(8) == [4]
  expect not plant.cancel(1)
  expect plant.route(2) == [1, 5, 6, 7, 2] and plant.is_waiting(3) and plant.is_waiting(7)
}
