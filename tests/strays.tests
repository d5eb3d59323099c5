// What's ordered and recorded when a valve moves by itself.

import ../src/valves { Position }
import ./helpers { close, orders, second_transfer, transfer }
import ./plants { measured_plant, proving_plant, shut_plant, unreported_plant }

test "a valve with no transfer beside it is ordered shut, once each time that it strays" {
  var plant = shut_plant()
  plant.report_valve(4, :open)
  expect orders(edit plant, jammed: [4]) == "shut 4"
  plant.report_valve(4, :shut)
  expect orders(edit plant) == ""
  plant.report_valve(4, :unknown)
  expect orders(edit plant) == "shut 4"
}

test "a valve is ordered shut on its first report, and not before it" {
  var plant = unreported_plant()
  expect orders(edit plant) == ""
  plant.report_valve(4, each(Position.open, Position.unknown))
  expect orders(edit plant) == "shut 4"
}

test "a jammed valve is ordered shut again by a transfer beside it, and again after its cancel" {
  var plant = shut_plant()
  plant.report_valve(4, :open)
  expect orders(edit plant, jammed: [4]) == "shut 4"
  plant.request(transfer)
  expect orders(edit plant, jammed: [4]) == "shut 4"
  expect not plant.cancel(1)
  expect orders(edit plant, jammed: [4]) == "shut 4"
}

test "a transfer doesn't wait on an order to shut that it didn't give, or repeat one that was obeyed" {
  var plant = shut_plant()
  plant.report_valve(4, :open)
  expect orders(edit plant, silent: [4]) == "shut 4"
  has_obeyed = each(false, true)
  if has_obeyed { plant.report_valve(4, :shut) }
  plant.request(transfer)
  expect orders(edit plant) == if has_obeyed { "rinse" } else { "shut 4, rinse" }
}

test "what the sending vat lets out while the route is being proved is drained and measured" {
  var plant = proving_plant()
  plant.report_valve(0, :open)
  expect orders(edit plant, silent: [0]) == "shut 0"
  answers: List<(Int, Position)> = each([(0, :shut), (3, :open)], [(3, :open), (0, :shut)])
  for (valve, position) in answers {
    expect orders(edit plant) == ""
    plant.report_valve(valve, position)
  }

  expect orders(edit plant) == "drain"
  plant.report_ended(1, :drain)
  expect orders(edit plant) == "shut 1, shut 2, shut 3, closing_measurement"
  expect close(edit plant, 8960, 40) == (:valve_fault(0), 40, 40, 0)
}

test "that drain has the route opened for it, and comes before a rinse, whatever happens next" {
  var plant = measured_plant()
  plant.request(second_transfer)
  plant.report_valve(0, each(Position.open, Position.unknown))
  if each(false, true) { plant.report_valve(4, :open) }
  if each(false, true) { expect plant.cancel(1) }
  expect orders(edit plant) == "shut 4, shut 0, open 1, open 2, open 3, drain"
  plant.report_ended(1, :drain)
  expect orders(edit plant) == "shut 1, shut 2, shut 3, rinse"
  plant.report_ended(1, :rinse)
  expect orders(edit plant) == "closing_measurement"
  expect close(edit plant, 8960, 38) == (:valve_fault(0), 40, 38, 2)
}

test "there's no drain if another valve breaks off the proving" {
  var plant = proving_plant()
  plant.report_valve(4, :open)
  expect orders(edit plant) == "shut 4, shut 1, shut 2, shut 3, closing_measurement"
  expect close(edit plant, 9000, 0) == (:valve_fault(4), 0, 0, 0)
}

test "there's no drain if the sending vat's valve is only the second to stray" {
  var plant = proving_plant()
  for valve in [4, 0] { plant.report_valve(valve, :open) }
  expect orders(edit plant) == "shut 4, shut 0, shut 1, shut 2, shut 3, closing_measurement"
  expect close(edit plant, 8990, 0) == (:valve_fault(4), 10, 0, 10)
}
