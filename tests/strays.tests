// What's ordered and recorded when a valve moves by itself.

import ../pipework { Plant }
import ../src/record { Measurement }
import ../src/valves { Position }
import ./helpers { close, orders, second_transfer, transfer }
import ./plants { measured_plant, proving_plant, pumping_plant, shut_plant, unreported_plant }

test "a valve with no transfer beside it is ordered shut, once each time that it strays" {
  var plant = shut_plant()
  plant.report_valve(4, :open)
  expect orders(edit plant, jammed: [4]) == "shut 4"
  plant.report_valve(4, :shut)
  expect orders(edit plant) == ""
  plant.report_valve(4, :unknown)
  expect orders(edit plant) == "shut 4"
}

test "a valve is ordered shut on its first report, and not before it" {
  var plant = unreported_plant()
  expect orders(edit plant) == ""
  plant.report_valve(4, each(Position.open, Position.unknown))
  expect orders(edit plant) == "shut 4"
}

test "a jammed valve is ordered shut again by a transfer beside it, and again after its cancel" {
  var plant = shut_plant()
  plant.report_valve(4, :open)
  expect orders(edit plant, jammed: [4]) == "shut 4"
  plant.request(transfer)
  expect orders(edit plant, jammed: [4]) == "shut 4"
  expect not plant.cancel(1)
  expect orders(edit plant, jammed: [4]) == "shut 4"
}

test "a cancel has a jammed valve ordered again, even if its transfer gave no order" {
  var plant = shut_plant()
  plant.report_valve(4, :open)
  expect orders(edit plant, jammed: [4]) == "shut 4"
  plant.request(transfer)
  expect not plant.cancel(1) and orders(edit plant, jammed: [4]) == "shut 4"
}

test "a transfer doesn't wait on an order to shut that it didn't give, or repeat one that was obeyed" {
  var plant = shut_plant()
  plant.report_valve(4, :open)
  expect orders(edit plant, silent: [4]) == "shut 4"
  has_obeyed = each(false, true)
  if has_obeyed { plant.report_valve(4, :shut) }
  plant.request(transfer)
  expect orders(edit plant) == if has_obeyed { "rinse" } else { "shut 4, rinse" }
}

test "a valve that a canceled transfer leaves open is ordered shut" {
  var plant = shut_plant()
  plant.request(transfer)
  plant.report_valve(4, :open)
  expect not plant.cancel(1) and orders(edit plant) == "shut 4"
}

test "a valve that strays while a canceled transfer's job is stopping is ordered shut just once" {
  valve = each(0, 4)
  var plant = shut_plant()
  plant.request(transfer)
  expect orders(edit plant) == "opening_measurement"
  expect not plant.cancel(1) and orders(edit plant) == "stop opening_measurement"
  plant.report_valve(valve, :open)
  expect orders(edit plant, jammed: [valve]) == "shut {valve}"
  plant.report_ended(1, :opening_measurement)
  expect orders(edit plant, jammed: [valve]) == ""
}

test "a transfer doesn't wait on an order from one that has ended" {
  var plant = shut_plant()
  plant.request(transfer)
  expect orders(edit plant) == "opening_measurement"
  expect not plant.cancel(1) and orders(edit plant) == "stop opening_measurement"
  plant.report_valve(4, :open)
  expect orders(edit plant, jammed: [4]) == "shut 4"
  if each(false, true) {
    plant.report_ended(1, :opening_measurement)
  } else {
    _ = plant.report_measurement(1, :opening_measurement, Measurement { from: 9000, to: 0 })
  }

  plant.request(second_transfer)
  expect orders(edit plant) == "shut 4, rinse"
}

// Returns a plant whose transfer was canceled while pumping, and is being drained.
fn canceled_plant() -> Plant {
  var plant = pumping_plant()
  expect plant.cancel(1) and orders(edit plant) == "stop pump"
  plant.report_ended(1, :pump)
  expect orders(edit plant) == "shut 0, drain"
  plant
}

test "a record names a valve that leaks into the drain after a cancel" {
  var plant = canceled_plant()
  plant.report_valve(4, :open)
  expect orders(edit plant) == "stop drain, shut 4"
  plant.report_ended(1, :drain)
  expect orders(edit plant) == "drain"
  plant.report_ended(1, :drain)
  expect orders(edit plant) == "shut 1, shut 2, shut 3, closing_measurement"
  expect close(edit plant, 8900, 130) == (:valve_fault(4), 100, 130, -30)
}

test "a record says canceled if no valve strayed" {
  var plant = canceled_plant()
  plant.report_ended(1, :drain)
  expect orders(edit plant) == "shut 1, shut 2, shut 3, closing_measurement"
  expect close(edit plant, 8900, 98) == (:canceled, 100, 98, 2)
}

test "the sending vat's valve is named if it strays after a cancel, and there's no drain" {
  var plant = proving_plant()
  expect plant.cancel(1)
  plant.report_valve(0, :open)
  expect orders(edit plant) == "shut 0, shut 1, shut 2, shut 3, closing_measurement"
  expect close(edit plant, 8990, 0) == (:valve_fault(0), 10, 0, 10)
}

test "what the sending vat lets out while the route is being proved is drained and measured" {
  var plant = proving_plant()
  plant.report_valve(0, :open)
  expect orders(edit plant, silent: [0]) == "shut 0"
  answers: List<(Int, Position)> = each([(0, :shut), (3, :open)], [(3, :open), (0, :shut)])
  for (valve, position) in answers {
    expect orders(edit plant) == ""
    plant.report_valve(valve, position)
  }

  expect orders(edit plant) == "drain"
  plant.report_ended(1, :drain)
  expect orders(edit plant) == "shut 1, shut 2, shut 3, closing_measurement"
  expect close(edit plant, 8960, 40) == (:valve_fault(0), 40, 40, 0)
}

test "that drain has the route opened for it, and comes before a rinse, whatever happens next" {
  var plant = measured_plant()
  plant.request(second_transfer)
  plant.report_valve(0, each(Position.open, Position.unknown))
  if each(false, true) { plant.report_valve(4, :open) }
  if each(false, true) { expect plant.cancel(1) }
  expect orders(edit plant) == "shut 4, shut 0, open 1, open 2, open 3, drain"
  plant.report_ended(1, :drain)
  expect orders(edit plant) == "shut 1, shut 2, shut 3, rinse"
  plant.report_ended(1, :rinse)
  expect orders(edit plant) == "closing_measurement"
  expect close(edit plant, 8960, 38) == (:valve_fault(0), 40, 38, 2)
}

test "there's no drain if another valve breaks off the proving" {
  var plant = proving_plant()
  plant.report_valve(4, :open)
  expect orders(edit plant) == "shut 4, shut 1, shut 2, shut 3, closing_measurement"
  expect close(edit plant, 9000, 0) == (:valve_fault(4), 0, 0, 0)
}

test "there's no drain if the sending vat's valve is only the second to stray" {
  var plant = proving_plant()
  for valve in [4, 0] { plant.report_valve(valve, :open) }
  expect orders(edit plant) == "shut 4, shut 0, shut 1, shut 2, shut 3, closing_measurement"
  expect close(edit plant, 8990, 0) == (:valve_fault(4), 10, 0, 10)
}

test "a valve that opens late, after a cancel has had it ordered shut, counts as a stray" {
  var plant = proving_plant()
  expect plant.cancel(1) and orders(edit plant, silent: [3]) == "shut 1, shut 2, shut 3"
  plant.report_valve(3, :open)
  expect orders(edit plant) == "shut 3, closing_measurement"
  expect close(edit plant, 9000, 0) == (:valve_fault(3), 0, 0, 0)
}
