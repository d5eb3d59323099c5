// The small plant that the tickets' cases use, and ways to drive it.

import ../pipework { Plant }
import ../src/layout { Valve }
import ../src/order { Job, Order }
import ../src/record { Measurement, Outcome, Request }

// Valves 0 to 3 lead from vat 0 through pump 4 to vat 1, and valve 4 is vat 2's outlet.
pub fn unreported_plant() -> Plant {
  Plant.new(
    [:vat(30_000), :vat(30_000), :vat(30_000), :suction_pipe, :pump, :delivery_pipe],
    [(0, 3), (3, 4), (4, 5), (5, 1), (2, 3)].map(((a, b)) => Valve { a, b }),
    [],
    true,
  )
}

pub fn shut_plant() -> Plant {
  var plant = unreported_plant()
  for valve in 0..5 { plant.report_valve(valve, :shut) }
  plant
}

// The short route from vat 0 to vat 1 has valves 0 to 3, and the long one has valves 4 to 8. Valve
// 9 is vat 2's outlet, into the short route's suction pipe.
pub fn two_line_plant(are_pipes_clean: Bool = true) -> Plant {
  var plant = Plant.new(
    [
      :vat(30_000),
      :vat(30_000),
      :vat(30_000),
      :suction_pipe,
      :pump,
      :delivery_pipe,
      :suction_pipe,
      :pump,
      :delivery_pipe,
      :delivery_pipe,
    ],
    [(0, 3), (3, 4), (4, 5), (5, 1), (0, 6), (6, 7), (7, 8), (8, 9), (9, 1), (2, 3)].map(
      ((a, b)) => Valve { a, b }
    ),
    [],
    are_pipes_clean,
  )

  for valve in 0..10 { plant.report_valve(valve, :shut) }
  plant
}

pub const transfer = Request { transfer: 1, from: 0, to: 1, liquid: 1, liters: 500 }

// Returns the next order. If that's for a valve, the valve obeys at once, unless it's `silent`, or
// is `jammed` and answers that it's open.
pub fn obey_next(edit plant: Plant, silent: [Int] = [], jammed: [Int] = []) -> Order? {
  order = try plant.next_order()
  if order is :shut_valve(valve) | :open_valve(valve) and not silent.has(valve) {
    is_open = order is :open_valve(_) or jammed.has(valve)
    plant.report_valve(valve, if is_open { :open } else { :shut })
  }

  order
}

// Does that until there are no more orders, and returns them all.
pub fn obey(edit plant: Plant, silent: [Int] = [], jammed: [Int] = []) -> List<Order> {
  var all = List<Order>()
  while obey_next(edit plant, silent, jammed) is some(order) { all.push(order) }

  all
}

// Obeys the orders that are due, and returns them in words, such as "shut 0, drain".
pub fn orders(edit plant: Plant, silent: [Int] = [], jammed: [Int] = []) -> Text {
  words = obey(edit plant, silent, jammed).map(order => match order {
    :shut_valve(valve) => "shut {valve}"
    :open_valve(valve) => "open {valve}"
    :start(task) => "{task.job.name}"
    :stop(task) => "stop {task.job.name}"
  })

  words.join(", ")
}

// Obeys the orders that are due, and returns just those for jobs, each with its transfer's number,
// such as "stop pump 1, drain 2".
pub fn jobs(edit plant: Plant) -> Text {
  words = obey(edit plant).filter_map(order => match order {
    :shut_valve(_) | :open_valve(_) => none
    :start(task) => "{task.job.name} {task.transfer}"
    :stop(task) => "stop {task.job.name} {task.transfer}"
  })

  words.join(", ")
}

// Has transfer 1's opening measurement ordered, and gives it.
pub fn measure_opening(edit plant: Plant) {
  expect orders(edit plant) == "opening_measurement"
  expect plant.report_measurement(1, :opening_measurement, Measurement { from: 9000, to: 0 })
    is none
}

// Returns a plant that has just taken transfer 1's opening measurement.
pub fn measured_plant() -> Plant {
  var plant = shut_plant()
  plant.request(transfer)
  measure_opening(edit plant)
  plant
}

// Gives the closing measurement, and returns the record's outcome, sent, received and difference.
pub fn close(edit plant: Plant, from: Int, to: Int, number: Int = 1) -> (Outcome, Int, Int, Int) {
  ending = plant.report_measurement(number, :closing_measurement, Measurement { from, to })
  record = ending else panic("there's no record")
  (record.outcome, record.sent, record.received, record.difference)
}

// Returns a plant that has ordered valves 1 to 3 open, and has had no answer from valve 3.
pub fn proving_plant() -> Plant {
  var plant = measured_plant()
  expect orders(edit plant, silent: [3]) == "shut 4, open 1, open 2, open 3"
  plant
}

// Returns a plant that has just started transfer 1's pump.
pub fn pumping_plant() -> Plant {
  var plant = measured_plant()
  expect orders(edit plant) == "shut 4, open 1, open 2, open 3, open 0, pump"
  plant
}

// Takes transfer 1 from its request to the start of its pump, in the plant with two lines.
pub fn pump_on_short_route(edit plant: Plant) {
  plant.request(transfer)
  measure_opening(edit plant)
  expect orders(edit plant) == "shut 4, shut 8, shut 9, open 1, open 2, open 3, open 0, pump"
}

// Takes transfer 1 from the end of its pumping to the order for its closing measurement.
pub fn wind_up(edit plant: Plant) {
  plant.report_ended(1, :pump)
  expect orders(edit plant) == "shut 0, drain"
  plant.report_ended(1, :drain)
  expect orders(edit plant) == "shut 1, shut 2, shut 3, closing_measurement"
}

// Takes a transfer of 500 liters that has its route to its record, with nothing going wrong. It
// returns the orders that lead up to each of the four jobs.
pub fn finish(edit plant: Plant, number: Int, silent: [Int] = []) -> List<Text> {
  var steps: List<Text> = [orders(edit plant, silent)]
  expect plant.report_measurement(number, :opening_measurement, Measurement { from: 9000, to: 0 })
    is none
  for job in [Job.pump, Job.drain] {
    steps.push(orders(edit plant, silent))
    plant.report_ended(number, job)
  }

  steps.push(orders(edit plant, silent))
  expect close(edit plant, 8500, 497, number) == (:pumped, 500, 497, 3)
  steps
}

// Fetches the entries that are waiting, and returns them in words.
pub fn entries(edit plant: Plant) -> List<Text> {
  var words = List<Text>()
  while plant.next_entry() is some(entry) {
    var text = "({entry.vat}, {entry.kind.name}, {entry.change}, {entry.balance})"
    if entry.number is some(number) { text.add(" by {number}") }
    if entry.suspect is some(valve) { text.add(", valve {valve}") }
    words.push(text)
  }

  words
}
