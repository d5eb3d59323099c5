import ./layout { Layout, Valve }
import ./route

// Valves 0 to 3 lead from vat 0 through pump 2 to vat 4, and valve 4 is a side branch.
type Rig { transfer: Transfer, states: List<ValveState>, residues: Residues }

fn Rig.new() -> Rig {
  layout = Layout.new(
    [:vat(1000), :suction_pipe, :pump, :delivery_pipe, :vat(500), :vat(500)],
    [(0, 1), (1, 2), (2, 3), (3, 4), (3, 5)].map(((a, b)) => Valve { a, b }),
  )

  found = route.find(layout, 0, 4, List.filled(6, true), Set()) else panic("no route")
  request = Request { transfer: 1, from: 0, to: 4, liquid: 7, liters: 400 }
  Rig {
    transfer: Transfer(request, found, 500),
    states: List.filled(5, ValveState()),
    residues: Residues(6, :clean, []),
  }
}

fn Rig.next_order(edit self) -> Order? { @transfer.next_order(edit @states, edit @residues) }

fn Rig.end_job(edit self) { @transfer.end_job(edit @residues, false) }

// Returns the orders that are due, with each valve reported in place at once.
fn Rig.obey(edit self) -> Text {
  var words = List<Text>()
  while @next_order() is some(order) {
    if order is :shut_valve(valve) { @states[valve].report(:shut) }
    if order is :open_valve(valve) { @states[valve].report(:open) }
    words.push(match order {
      :shut_valve(valve) => "shut {valve}"
      :open_valve(valve) => "open {valve}"
      :start(task) => "{task.job.name}"
      :stop(task) => "stop {task.job.name}"
    })
  }

  words.join(", ")
}

fn Rig.measure(edit self, from: Int, to: Int) -> Record? {
  @transfer.measure(Measurement { from, to }, edit @states)
}

test "a transfer is measured, proved, pumped, drained and measured again" {
  var rig = Rig()
  expect rig.obey() == "shut 4, shut 0, shut 1, shut 2, shut 3, opening_measurement"
  expect rig.measure(400, 100) is none
  expect rig.obey() == "shut 4, open 1, open 2, open 3, open 0, pump"
  rig.end_job()
  expect rig.obey() == "shut 0, drain"
  rig.end_job()
  expect rig.obey() == "shut 1, shut 2, shut 3, closing_measurement"
  expect rig.measure(0, 497) is some(Record { outcome: :pumped, sent: 400, difference: 3, .. })
  expect rig.obey() == "" and rig.transfer.stage == :over
}

test "the pump waits for whichever valve is slow" {
  var rig = Rig()
  _ = rig.obey()
  _ = rig.measure(400, 100)
  slow = each(0..5)
  while rig.next_order() is some(order) {
    expect order is not :start(_)
    if order is :shut_valve(valve) and valve != slow { rig.states[valve].report(:shut) }
    if order is :open_valve(valve) and valve != slow { rig.states[valve].report(:open) }
  }

  rig.states[slow].report(if slow == 4 { :shut } else { :open })
  expect rig.obey().ends_with("pump")
}

test "no valve is opened if the liquid isn't there, or wouldn't fit" {
  (from, to, outcome) = each((399, 100, Outcome.too_little), (400, 101, Outcome.no_room))
  var rig = Rig()
  _ = rig.obey()
  expect rig.measure(from, to) is some(record) and record.outcome == outcome and record.sent == 0
  expect rig.obey() == ""
}

fn Rig.stray(edit self, valve: Size, position: Position) {
  @states[valve].report(position)
  @transfer.note_stray(valve, edit @residues)
}

fn Rig.pumping() -> Rig {
  var rig = Rig()
  _ = rig.obey()
  _ = rig.measure(400, 100)
  expect rig.obey().ends_with("pump")
  rig
}

test "a branch that opens stops the pump, and is shut without waiting for it" {
  var rig = Rig.pumping()
  rig.stray(4, :open)
  expect rig.obey() == "stop pump, shut 4"
  rig.end_job()
  expect rig.obey() == "shut 0, drain"
  rig.end_job()
  expect rig.obey() == "shut 1, shut 2, shut 3, closing_measurement"
  expect rig.measure(300, 180) is some(Record { outcome: :valve_fault(4), difference: 20, .. })
}

test "a route valve that shuts stops the pump, and is opened again only for draining" {
  var rig = Rig.pumping()
  rig.stray(3, :shut)
  expect rig.obey() == "stop pump"
  rig.end_job()
  expect rig.obey() == "shut 0, open 3, drain"
}

test "a drain that's broken off is done again" {
  var rig = Rig.pumping()
  rig.end_job()
  _ = rig.obey()
  rig.stray(0, :unknown)
  expect rig.obey() == "stop drain, shut 0"
  rig.end_job()
  expect rig.obey() == "drain"
}

test "a fault while the route is being opened ends the transfer, with a drain only if it's wet" {
  (order_count, expected) =
    each((4, "shut 1, shut 2, shut 3, closing_measurement"), (5, "shut 0, drain"))
  var rig = Rig()
  _ = rig.obey()
  _ = rig.measure(400, 100)
  for _ in 0..order_count {
    order = rig.next_order()
    if order is some(:shut_valve(valve)) { rig.states[valve].report(:shut) }
    if order is some(:open_valve(valve)) { rig.states[valve].report(:open) }
  }

  rig.stray(4, :unknown)
  expect rig.obey() == "shut 4, {expected}"
}
