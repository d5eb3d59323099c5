// Measuring one vat, between the transfers.

import ../pipework { Plant }
import ../src/book { Book }
import ../src/layout { Valve, max_liters }
import ../src/order { Job, Task }
import ../src/record { Measurement, Request }
import ../src/valves { Position }
import ./helpers { close, entries, measure_opening, orders, second_transfer, transfer, wind_up }
import ./plants { pumping_plant, shut_plant, two_line_plant, unreported_plant }

test "a stocktake measures one vat, and its entry names the valve that leaked" {
  var plant = shut_plant()
  plant.bring_forward(2, 5000)
  plant.report_valve(4, :open)
  expect orders(edit plant) == "shut 4" and plant.book(2) == Book { balance: 5000, suspect: 4 }
  plant.declare(2, -1000)
  expect entries(edit plant) == ["(2, first, 5000, 5000)", "(2, declared, -1000, 4000)"]
  expect plant.book(2).suspect == 4

  plant.request_stocktake(7, 2)
  expect plant.route(7) == [2] and not plant.is_waiting(7)
  expect plant.next_order()
    == :start(Task { transfer: 7, job: :stocktake, from: 2, to: 2, pump: -1, liters: 0 })
  expect plant.next_order() is none
  expect plant.report_stocktake(7, each(-1, max_liters + 1)) fails :bad_amount
  plant.report_stocktake(7, 3960)
  expect entries(edit plant) == ["(2, checked, -40, 3960) by 7, valve 4"]
  expect plant.book(2) == Book { balance: 3960, suspect: none }
  expect plant.route(7).is_empty() and orders(edit plant) == ""
  plant.request_stocktake(7, 2)
}

test "a stray stops both a stocktake and the pump beside it, and the vat is measured again" {
  var plant = pumping_plant()
  _ = entries(edit plant)
  plant.request_stocktake(7, 2)
  expect orders(edit plant) == "stocktake"
  plant.report_valve(4, :open)
  expect orders(edit plant, silent: [4]) == "stop pump, stop stocktake, shut 4"
  if each(false, true) {
    plant.report_ended(7, :stocktake)
  } else {
    plant.report_stocktake(7, 5000)
  }

  expect entries(edit plant).is_empty() and orders(edit plant) == ""
  plant.report_valve(4, :shut)
  expect orders(edit plant) == "stocktake"
  plant.report_stocktake(7, 4970)
  expect entries(edit plant) == ["(2, first, 4970, 4970) by 7, valve 4"]
  wind_up(edit plant)
  expect close(edit plant, 8900, 130) == (:valve_fault(4), 100, 130, -30)
  expect entries(edit plant) == ["(0, sent, -100, 8900) by 1", "(1, received, 130, 130) by 1"]
}

// Returns a plant that's taking stock of vat 2, and has had no answer from that vat's valve since
// transfer 1 ordered it shut again.
fn stocktake_beside_proving() -> Plant {
  var plant = two_line_plant()
  plant.request_stocktake(7, 2)
  expect orders(edit plant) == "stocktake"
  plant.request(transfer)
  measure_opening(edit plant)
  expect orders(edit plant, silent: [9]) == "shut 4, shut 8, shut 9"
  _ = entries(edit plant)
  plant
}

test "a stocktake goes on if a transfer orders its vat's valve shut again" {
  var plant = stocktake_beside_proving()
  is_stocktake_first = each(true, false)
  if is_stocktake_first { plant.report_stocktake(7, 5000) }
  expect orders(edit plant) == ""
  plant.report_valve(9, :shut)
  expect orders(edit plant) == "open 1, open 2, open 3, open 0, pump"
  if not is_stocktake_first { plant.report_stocktake(7, 5000) }
  expect entries(edit plant) == ["(2, first, 5000, 5000) by 7"]
  wind_up(edit plant)
  expect close(edit plant, 8500, 497) == (:pumped, 500, 497, 3)
}

test "a stocktake starts again if its vat's valve answers a transfer's order with anything but shut" {
  var plant = stocktake_beside_proving()
  plant.report_valve(9, each(Position.open, Position.unknown))
  expect orders(edit plant, silent: [9]) == "stop stocktake, shut 9, closing_measurement"
  plant.report_stocktake(7, 5000)
  expect entries(edit plant).is_empty() and orders(edit plant) == ""
  plant.report_valve(9, :shut)
  expect orders(edit plant) == "stocktake"
  plant.report_stocktake(7, 4970)
  expect entries(edit plant) == ["(2, first, 4970, 4970) by 7, valve 9"]
}

test "a stocktake goes on if a canceled transfer orders its vat's valve shut a second time" {
  var plant = stocktake_beside_proving()
  expect plant.cancel(1) and orders(edit plant, silent: [9]) == "shut 9, closing_measurement"
  plant.report_stocktake(7, 5000)
  expect entries(edit plant) == ["(2, first, 5000, 5000) by 7"]
}

test "a stocktake that hasn't begun waits for its vat's valve to answer a transfer's order" {
  var plant = two_line_plant()
  plant.request(transfer)
  measure_opening(edit plant)
  plant.request_stocktake(7, 2)
  expect orders(edit plant, silent: [9]) == "shut 4, shut 8, shut 9"
  plant.report_valve(9, :shut)
  expect orders(edit plant) == "open 1, open 2, open 3, open 0, pump, stocktake"
}

test "a stocktake goes on if the transfer beside it opens no route" {
  var plant = shut_plant()
  plant.request(transfer)
  plant.request_stocktake(7, 2)
  expect orders(edit plant) == "opening_measurement, stocktake"
  _ = plant.report_measurement(1, :opening_measurement, Measurement { from: 1, to: 0 })
  expect orders(edit plant) == ""
  plant.report_stocktake(7, 5000)
  expect plant.book(2).balance == 5000
}

test "a stocktake takes its turn at its vat, and shares the transfers' numbers" {
  var plant = pumping_plant()
  plant.request_stocktake(7, 1)
  plant.request(Request { ..second_transfer, from: 2, liters: 100 })
  expect plant.is_waiting(7) and plant.is_waiting(2) and plant.route(7).is_empty()
  expect plant.request_stocktake(each(1, 2, 7), 2) fails :number_in_use
  expect plant.request(Request { ..transfer, transfer: 7 }) fails :number_in_use
  expect plant.request_stocktake(8, each(4, -1, 6)) fails :not_a_vat
  wind_up(edit plant)
  _ = close(edit plant, 8500, 497)
  _ = entries(edit plant)
  expect orders(edit plant) == "stocktake" and plant.route(7) == [1] and plant.is_waiting(2)
  plant.report_stocktake(7, 495)
  expect entries(edit plant) == ["(1, checked, -2, 495) by 7"]
  expect plant.route(2) == [2, 3, 4, 5, 1]
}

test "a stocktake doesn't overtake an older request that's waiting for its vat" {
  var plant = pumping_plant()
  plant.request(Request { ..second_transfer, from: 2 })
  plant.request_stocktake(7, 2)
  expect plant.is_waiting(7) and orders(edit plant) == ""
  expect not plant.cancel(2) and orders(edit plant) == "stocktake"
}

test "a jammed valve holds a stocktake up until it's canceled" {
  var plant = unreported_plant()
  plant.request_stocktake(7, 2)
  expect orders(edit plant, silent: [4]) == "shut 4"
  plant.report_valve(4, :open)
  expect orders(edit plant, jammed: [4]) == "shut 4"
  expect not plant.cancel(7) and orders(edit plant, jammed: [4]) == "shut 4"
  expect entries(edit plant).is_empty() and plant.book(2) == Book { balance: none, suspect: 4 }
}

test "a stocktake that's canceled holds its vat until its job has stopped, and makes no entry" {
  var plant = shut_plant()
  plant.request_stocktake(7, 2)
  expect orders(edit plant) == "stocktake"
  expect not plant.cancel(7) and orders(edit plant) == "stop stocktake"
  expect plant.bring_forward(2, 0) fails :vat_held
  expect plant.declare(2, 1) fails :vat_held
  if each(false, true) {
    plant.report_ended(7, :stocktake)
  } else {
    plant.report_stocktake(7, 5000)
  }

  expect plant.route(7).is_empty() and orders(edit plant) == "" and entries(edit plant).is_empty()
}

test "a stocktake and a transfer aren't answered as each other" {
  var plant = shut_plant()
  plant.request(transfer)
  plant.request_stocktake(7, 2)
  expect plant.report_stocktake(7, 0) fails :not_ordered
  expect orders(edit plant) == "opening_measurement, stocktake"
  expect plant.report_stocktake(1, 0) fails :not_ordered
  expect plant.report_stocktake(8, 0) fails :no_such_transfer
  job = each(Job.all)
  expect plant.report_measurement(7, job, Measurement { from: 0, to: 0 }) fails :not_ordered
  expect plant.report_ended(7, job) fails :not_ordered
}

test "a stocktake needs no clean pipe, and no pipe at all" {
  var plant = Plant.new([:vat(9), :vat(9), :suction_pipe], [Valve { a: 0, b: 2 }], [], false)
  for vat in [0, 1] { plant.request_stocktake(vat, vat) }
  expect orders(edit plant) == "shut 0, stocktake, stocktake"
}

test "a stocktake can find that the largest amount has gone" {
  var plant = shut_plant()
  plant.bring_forward(1, max_liters)
  expect plant.declare(1, 1) fails :bad_amount
  plant.request_stocktake(7, 1)
  expect orders(edit plant) == "stocktake"
  plant.report_stocktake(7, 0)
  expect entries(edit plant).last() == "(1, checked, -1000000000000000000, 0) by 7"
}
