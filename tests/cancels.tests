// What a cancel does, and what happens after one.

import ../pipework { Plant }
import ../src/order { Task }
import ../src/record { Measurement, Outcome }
import ../src/valves { Position }
import ./helpers { close, jobs, orders, second_transfer, transfer }
import ./plants {
  after, answer, before, both_pumping, proving_plant, pumping_plant, shut_plant, still_house, trip,
  waiting_for,
}

test "canceling a waiting request lets the one behind it start" {
  var plant = still_house()
  for request in [trip(1, 0, 3), trip(2, 1, 4), trip(3, 2, 4)] { plant.request(request) }
  expect jobs(edit plant) == "opening_measurement 1"
  expect not plant.cancel(2) and jobs(edit plant) == "opening_measurement 3"
  expect plant.cancel(2) fails :no_such_transfer
}

test "a transfer that's canceled before it's measured frees its route, once its job has stopped" {
  var plant = still_house()
  for request in [trip(1, 0, 3), trip(2, 1, 4), trip(3, 1, 4)] { plant.request(request) }
  expect not plant.cancel(1) and jobs(edit plant) == "opening_measurement 2"
  expect not plant.cancel(2) and jobs(edit plant) == "stop opening_measurement 2"
  plant.report_ended(2, :opening_measurement)
  expect jobs(edit plant) == "opening_measurement 3"
}

test "a cancel makes an order to stop the pump, with no report in between" {
  var plant = both_pumping()
  expect plant.next_order() is none and plant.cancel(1)
  expect plant.next_order() is some(:stop(Task { transfer: 1, job: :pump, .. }))
}

test "a transfer that's canceled while pumping is drained and recorded" {
  var plant = both_pumping()
  expect plant.cancel(1) and jobs(edit plant) == "stop pump 1"
  expect answer(edit plant, 1, [:pump, :drain]) == "closing_measurement 1"
  expect plant.report_measurement(1, :closing_measurement, after)?.outcome == :canceled
}

test "canceling after the pump has stopped changes nothing" {
  var plant = both_pumping()
  expect answer(edit plant, 1, [:pump]) == "drain 1"
  expect plant.cancel(1) and jobs(edit plant) == ""
  _ = answer(edit plant, 1, [:drain])
  expect plant.report_measurement(1, :closing_measurement, after)?.outcome == :pumped
}

// Returns a plant whose transfer was canceled while pumping, and is being drained.
fn canceled_plant() -> Plant {
  var plant = pumping_plant()
  expect plant.cancel(1) and orders(edit plant) == "stop pump"
  plant.report_ended(1, :pump)
  expect orders(edit plant) == "shut 0, drain"
  plant
}

test "a record says canceled if no valve strayed" {
  var plant = canceled_plant()
  plant.report_ended(1, :drain)
  expect orders(edit plant) == "shut 1, shut 2, shut 3, closing_measurement"
  expect close(edit plant, 8900, 98) == (:canceled, 100, 98, 2)
}

test "a record names a valve that leaks into the drain after a cancel" {
  var plant = canceled_plant()
  plant.report_valve(4, :open)
  expect orders(edit plant) == "stop drain, shut 4"
  plant.report_ended(1, :drain)
  expect orders(edit plant) == "drain"
  plant.report_ended(1, :drain)
  expect orders(edit plant) == "shut 1, shut 2, shut 3, closing_measurement"
  expect close(edit plant, 8900, 130) == (:valve_fault(4), 100, 130, -30)
}

// Knocks a shut valve open and back again, or else cancels the transfer.
fn suffer(edit plant: Plant, number: Int, mishap: Outcome) {
  if mishap is :valve_fault(valve) {
    plant.report_valve(valve, :open)
    plant.report_valve(valve, :shut)
  } else {
    _ = plant.cancel(number)
  }
}

test "a record names the first valve that strayed, even after a cancel" {
  mishaps: List<Outcome> = [:valve_fault(1), :valve_fault(5), :canceled]
  (first, second) = (mishaps[each(0..3)], mishaps[each(0..3)])
  var plant = both_pumping()
  is_stop_ordered_between = each(false, true)
  suffer(edit plant, 1, first)
  if is_stop_ordered_between { _ = jobs(edit plant) }
  suffer(edit plant, 1, second)
  expect answer(edit plant, 1, [:pump, :drain]) == "closing_measurement 1"
  expected = if first is :canceled { second } else { first }
  expect plant.report_measurement(1, :closing_measurement, after)?.outcome == expected
}

test "the sending vat's valve is named if it strays after a cancel, and there's no drain" {
  var plant = proving_plant()
  expect plant.cancel(1)
  plant.report_valve(0, :open)
  expect orders(edit plant) == "shut 0, shut 1, shut 2, shut 3, closing_measurement"
  expect close(edit plant, 8990, 0) == (:valve_fault(0), 10, 0, 10)
}

test "a valve that opens late, after a cancel has had it ordered shut, counts as a stray" {
  var plant = proving_plant()
  expect plant.cancel(1) and orders(edit plant, silent: [3]) == "shut 1, shut 2, shut 3"
  plant.report_valve(3, :open)
  expect orders(edit plant) == "shut 3, closing_measurement"
  expect close(edit plant, 9000, 0) == (:valve_fault(3), 0, 0, 0)
}

test "a valve that a canceled transfer leaves open is ordered shut" {
  var plant = shut_plant()
  plant.request(transfer)
  plant.report_valve(4, :open)
  expect not plant.cancel(1) and orders(edit plant) == "shut 4"
}

test "a valve that strays while a canceled transfer's job is stopping is ordered shut just once" {
  valve = each(0, 4)
  var plant = shut_plant()
  plant.request(transfer)
  expect orders(edit plant) == "opening_measurement"
  expect not plant.cancel(1) and orders(edit plant) == "stop opening_measurement"
  plant.report_valve(valve, :open)
  expect orders(edit plant, jammed: [valve]) == "shut {valve}"
  plant.report_ended(1, :opening_measurement)
  expect orders(edit plant, jammed: [valve]) == ""
}

test "a transfer doesn't wait on an order from one that was canceled and has ended" {
  var plant = shut_plant()
  plant.request(transfer)
  expect orders(edit plant) == "opening_measurement"
  expect not plant.cancel(1) and orders(edit plant) == "stop opening_measurement"
  plant.report_valve(4, :open)
  expect orders(edit plant, jammed: [4]) == "shut 4"
  if each(false, true) {
    plant.report_ended(1, :opening_measurement)
  } else {
    _ = plant.report_measurement(1, :opening_measurement, Measurement { from: 9000, to: 0 })
  }

  plant.request(second_transfer)
  expect orders(edit plant) == "shut 4, rinse"
}

test "a cancel has a jammed valve ordered again, even if its transfer gave no order" {
  var plant = shut_plant()
  plant.report_valve(4, :open)
  expect orders(edit plant, jammed: [4]) == "shut 4"
  plant.request(transfer)
  expect not plant.cancel(1) and orders(edit plant, jammed: [4]) == "shut 4"
}

test "canceling is the way out when a valve never opens" {
  var plant = still_house()
  plant.request(trip(1, 0, 3))
  _ = jobs(edit plant)
  _ = plant.report_measurement(1, :opening_measurement, before)
  while plant.next_order() is some(order) {
    if order is :shut_valve(valve) { plant.report_valve(valve, :shut) }
  }

  expect plant.cancel(1) and jobs(edit plant) == "closing_measurement 1"
  expect plant.report_measurement(1, :closing_measurement, before)?.sent == 0
}

test "canceling orders a jammed valve again, even if it's needed for the drain" {
  var plant = both_pumping()
  plant.report_ended(1, :pump)
  expect plant.next_order() == :shut_valve(0)
  plant.report_valve(0, :open)
  expect plant.next_order() is none
  expect plant.cancel(1) and jobs(edit plant) == "drain 1"
}

// Returns a plant whose transfer was canceled for valve 9's silence, and is being measured.
fn closing_beside_silence() -> Plant {
  var plant = waiting_for(9)
  expect plant.cancel(1) and orders(edit plant, silent: [9]) == "shut 9, closing_measurement"
  plant
}

test "a cancel frees the vats from a silent side branch, and the next transfer orders it itself" {
  var plant = closing_beside_silence()
  expect close(edit plant, 9000, 0) == (:canceled, 0, 0, 0)
  expect orders(edit plant) == ""
  plant.request(second_transfer)
  expect orders(edit plant, silent: [9]) == "shut 9"
}

test "a silent branch that strays after a cancel stops the closing measurement, and is named" {
  var plant = closing_beside_silence()
  plant.report_valve(9, each(Position.open, Position.unknown))
  expect orders(edit plant, silent: [9]) == "stop closing_measurement, shut 9"
  plant.report_ended(1, :closing_measurement)
  expect orders(edit plant) == "closing_measurement"
  expect close(edit plant, 9000, 0) == (:valve_fault(9), 0, 0, 0)
}

test "a second cancel orders a silent branch again, and the closing measurement goes on" {
  var plant = closing_beside_silence()
  expect plant.cancel(1) and orders(edit plant, silent: [9]) == "shut 9"
  expect close(edit plant, 9000, 0) == (:canceled, 0, 0, 0)
}
