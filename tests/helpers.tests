// Ways to drive a plant in a test. The plants themselves are in plants.tests.

import ../pipework { Plant }
import ../src/order { Job, Order }
import ../src/record { Measurement, Outcome, Request }

// What most tests ask for.
pub const transfer = Request { transfer: 1, from: 0, to: 1, liquid: 1, liters: 500 }
pub const second_transfer = Request { ..transfer, transfer: 2 }

// Returns the next order. If that's for a valve, the valve obeys at once, unless it's `silent`, or
// is `jammed` and answers that it's open.
pub fn obey_next(edit plant: Plant, silent: [Int] = [], jammed: [Int] = []) -> Order? {
  order = try plant.next_order()
  if order is :shut_valve(valve) | :open_valve(valve) and not silent.has(valve) {
    is_open = order is :open_valve(_) or jammed.has(valve)
    plant.report_valve(valve, if is_open { :open } else { :shut })
  }

  order
}

// Does that until there are no more orders, and returns them all.
pub fn obey(edit plant: Plant, silent: [Int] = [], jammed: [Int] = []) -> List<Order> {
  var all = List<Order>()
  while obey_next(edit plant, silent, jammed) is some(order) { all.push(order) }

  all
}

// Obeys the orders that are due, and returns them in words, such as "shut 0, drain".
pub fn orders(edit plant: Plant, silent: [Int] = [], jammed: [Int] = []) -> Text {
  words = obey(edit plant, silent, jammed).map(order => match order {
    :shut_valve(valve) => "shut {valve}"
    :open_valve(valve) => "open {valve}"
    :start(task) => "{task.job.name}"
    :stop(task) => "stop {task.job.name}"
  })

  words.join(", ")
}

// Obeys the orders that are due, and returns just those for jobs, each with its transfer's number,
// such as "stop pump 1, drain 2".
pub fn jobs(edit plant: Plant) -> Text {
  words = obey(edit plant).filter_map(order => match order {
    :shut_valve(_) | :open_valve(_) => none
    :start(task) => "{task.job.name} {task.transfer}"
    :stop(task) => "stop {task.job.name} {task.transfer}"
  })

  words.join(", ")
}

// Has transfer 1's opening measurement ordered, and gives it.
pub fn measure_opening(edit plant: Plant) {
  expect orders(edit plant) == "opening_measurement"
  expect plant.report_measurement(1, :opening_measurement, Measurement { from: 9000, to: 0 })
    is none
}

// Gives the closing measurement, and returns the record's outcome, sent, received and difference.
pub fn close(edit plant: Plant, from: Int, to: Int, number: Int = 1) -> (Outcome, Int, Int, Int) {
  ending = plant.report_measurement(number, :closing_measurement, Measurement { from, to })
  record = ending else panic("there's no record")
  (record.outcome, record.sent, record.received, record.difference)
}

// Takes transfer 1 from the end of its pumping to the order for its closing measurement.
pub fn wind_up(edit plant: Plant) {
  plant.report_ended(1, :pump)
  expect orders(edit plant) == "shut 0, drain"
  plant.report_ended(1, :drain)
  expect orders(edit plant) == "shut 1, shut 2, shut 3, closing_measurement"
}

// Takes a transfer of 500 liters that has its route to its record, with nothing going wrong. It
// returns the orders that lead up to each of the four jobs.
pub fn finish(edit plant: Plant, number: Int, silent: [Int] = []) -> List<Text> {
  var steps: List<Text> = [orders(edit plant, silent)]
  expect plant.report_measurement(number, :opening_measurement, Measurement { from: 9000, to: 0 })
    is none
  for job in [Job.pump, Job.drain] {
    steps.push(orders(edit plant, silent))
    plant.report_ended(number, job)
  }

  steps.push(orders(edit plant, silent))
  expect close(edit plant, 8500, 497, number) == (:pumped, 500, 497, 3)
  steps
}

// Fetches the entries that are waiting, and returns them in words.
pub fn entries(edit plant: Plant) -> List<Text> {
  var words = List<Text>()
  while plant.next_entry() is some(entry) {
    var text = "({entry.vat}, {entry.kind.name}, {entry.change}, {entry.balance})"
    if entry.number is some(number) { text.add(" by {number}") }
    if entry.suspect is some(valve) { text.add(", valve {valve}") }
    words.push(text)
  }

  words
}
