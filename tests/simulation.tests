// Runs the library against a model of a plant whose valves are slow, and sometimes jam or move by
// themselves. The model judges each order by where liquid could really go, and knows nothing of
// stages.

import random
import ../pipework { Plant }
import ../src/book { Book, Entry, EntryKind }
import ../src/layout { Place, Valve }
import ../src/order { Job, Order, Task }
import ../src/record { Measurement, Outcome, Record, Request }
import ../src/residue { HarmlessChange }
import ../src/valves { Position }

// Six vats, each with a valve to one of three suction pipes and one of three delivery pipes. The
// pipes of each side form a ring, and there are three pumps between the rings.
const vat_count = 6
const line_count = 3
const place_count = vat_count + 3 * line_count
const capacity = 2000
const liters_at_first = 1000

// The vats come first among the places, then the suction pipes, the pumps and the delivery pipes.
fn suction_pipe(line: Int) -> Int { vat_count + line }
fn pump(line: Int) -> Int { vat_count + line_count + line }
fn delivery_pipe(line: Int) -> Int { vat_count + 2 * line_count + line }

// A vat's two valves needn't lead to the same line.
fn pipe_from(vat: Int) -> Int { suction_pipe(vat % line_count) }
fn pipe_to(vat: Int) -> Int { delivery_pipe(vat * line_count / vat_count) }

fn is_vat(place: Int) -> Bool { place < vat_count }

// Each of three liquids may follow one other, so two harmless changes never add up to a third.
const harmless: List<HarmlessChange> =
  List.filled_by(3, earlier => HarmlessChange { earlier, later: (earlier + 1) % 3 })

// What water or a leak leaves in a pipe. No liquid may follow it.
const taint = -1

fn plumbing() -> List<Valve> {
  var valves = List<Valve>()
  for vat in 0..vat_count {
    valves.append([Valve { a: vat, b: pipe_from(vat) }, Valve { a: pipe_to(vat), b: vat }])
  }

  for line in 0..line_count {
    next = (line + 1) % line_count
    valves.append([
      Valve { a: suction_pipe(line), b: pump(line) },
      Valve { a: pump(line), b: delivery_pipe(line) },
      Valve { a: suction_pipe(line), b: suction_pipe(next) },
      Valve { a: delivery_pipe(line), b: delivery_pipe(next) },
    ])
  }

  valves
}

fn place_at(id: Int) -> Place {
  if is_vat(id) { return :vat(capacity) }
  if id < pump(0) { :suction_pipe } else if id < delivery_pipe(0) { :pump } else { :delivery_pipe }
}

type Work { task: Task, places: List<Int>, is_due_to_stop: Bool = false, is_stopping: Bool = false }

// What really happened to one request.
type Trip {
  request: Request,
  is_stocktake: Bool = false,
  route: List<Int> = [],  // The places that it was given, once it has been.
  is_measured: Bool = false,
  is_canceled: Bool = false,
  has_pump_stopped: Bool = false,
  is_let_in: Bool = false,  // Its outlet was ordered open, or its knock was the first mishap.
  is_drained: Bool = false,
  mishaps: List<Outcome> = [],  // All that has gone wrong since the opening measurement, in order.
  sent: Int = 0,
  received: Int = 0,
}

type World {
  plant: Plant,
  rng: random.Rng,
  valves: List<Valve>,
  positions: List<Position>,
  moving: Map<Int, Position> = Map(),  // The valve orders that haven't been answered.
  jammed: Set<Int> = Set(),  // The valves that gave up on their latest order.
  holdups: Set<Int> = Set(),  // Those beside a route, with no cancel there since.
  unordered: Set<Int> = Set(),  // The valves with no order since a knock, or a cancel beside them.
  out_of_service: Set<Int> = Set(),
  work: List<Work> = [],
  liters: List<Int>,
  film: List<Int?>,               // The liquid that's on each pipe's walls.
  trips: Map<Int, Trip> = Map(),  // Those that have still to be recorded.
  request_count: Int = 0,
  records: List<Record> = [],
  most_pumps: Int = 0,
  books: List<Book> = List.filled(vat_count, Book {}),  // As the clerk would keep them by hand.
  unfetched: List<Entry> = [],
  fetched: List<Entry> = [],
  brought_in: Int = 0,  // What has come into the vats other than by a transfer, less what has left.
}

fn World.new(seed: u32) -> World {
  valves = plumbing()
  World {
    plant: Plant.new(List.filled_by(place_count, place_at), valves, harmless, true),
    rng: random.new(seed),
    valves,
    positions: List<Position>.filled(valves.size, :shut),
    liters: List.filled(vat_count, liters_at_first),
    film: List<Int?>.filled(place_count, none),
  }
}

// Returns each place that liquid could get to from `start`, past valves that aren't fully shut.
fn World.flood(self, start: Int) -> List<Int> {
  var reached: List<Int> = [start], done = 0
  while done < reached.size {
    for id, valve in @valves {
      if @positions[id] is :shut { continue }
      if valve.a == reached[done] { reached.push_unique(valve.b) }
      if valve.b == reached[done] { reached.push_unique(valve.a) }
    }

    done += 1
  }

  reached
}

fn World.route(self, number: Int) -> List<Int> { @plant.route(number).map(place => Int(place)) }

fn World.is_beside(self, valve: Int, places: [Int]) -> Bool {
  places.has(@valves[valve].a) or places.has(@valves[valve].b)
}

fn World.is_on(self, valve: Int, places: [Int]) -> Bool {
  places.find(@valves[valve].a) is some(a)
    and places.find(@valves[valve].b) is some(b)
    and (a - b).abs() == 1
}

// Whether this job can't go on unless the valve is in its place.
fn World.is_needed(self, valve: Int, task: Task, places: [Int]) -> Bool {
  if task.job is not :closing_measurement { return @is_beside(valve, places) }
  @is_on(valve, places) or @is_beside(valve, [task.from, task.to])
}

// Whether the valve leads from this transfer's sending vat into its route.
fn World.is_outlet(self, valve: Int, number: Int) -> Bool {
  [vat, pipe, ..] = @route(number) else return false
  @is_beside(valve, [vat]) and @is_beside(valve, [pipe])
}

// Whether liquid can get through the valve, and no transfer or order will see to it.
fn World.is_neglected(self, valve: Int) -> Bool {
  @positions[valve] is not :shut and @unordered.has(valve) and not @is_by_a_route(valve)
}

fn World.is_by_a_route(self, valve: Int) -> Bool {
  @trips.any((number, _) => @is_beside(valve, @route(number)))
}

fn World.is_clear(self, place: Int) -> Bool {
  is_vat(place) or not @out_of_service.any(valve => @is_beside(valve, [place]))
}

// Whether the vats are joined by clear places, busy or not. Each ring's pipes are all joined to
// each other.
fn World.has_clear_route(self, from: Int, to: Int) -> Bool {
  if not @is_clear(pipe_from(from)) or not @is_clear(pipe_to(to)) { return false }
  for line in 0..line_count {
    if [suction_pipe(line), pump(line), delivery_pipe(line)].all(place => @is_clear(place)) {
      return true
    }
  }

  false
}

// A route is given through no valve that's out of service, is clear of them if any is, and is then
// kept.
fn World.check_routes(edit self) {
  for number in @trips.keys() {
    places = @route(number)
    if places.is_empty() or places == @trips[number].route { continue }
    expect @trips[number].route.is_empty()
    expect not @out_of_service.any(valve => @is_on(valve, places))
    if @has_clear_route(places[0], places[places.size - 1]) {
      expect places.all(place => @is_clear(place))
    }

    @trips[number].route = places
  }
}

fn World.follow_orders(edit self) {
  @check_routes()
  while @plant.next_order() is some(order) {
    match order {
      :shut_valve(valve) => @order_valve(valve, :shut)
      :open_valve(valve) => @order_valve(valve, :open)
      :start(task) => @start(task)
      :stop(task) => {
        edit work = @work.first_where(each => each.task == task) else panic("it isn't running")
        expect work.is_due_to_stop and not work.is_stopping
        work.is_stopping = true
      }
    }
  }

  expect @work.all(work => work.is_stopping == work.is_due_to_stop)
  expect not @unordered.any(valve => @is_neglected(valve))
  for vat, book in @books { expect @plant.book(vat) == book }
  var held = Set<Int>()
  for number, _ in @trips {
    for place in @plant.route(number) {
      expect not held.has(place)
      held.add(place)
    }
  }
}

fn World.order_valve(edit self, valve: Int, position: Position) {
  for work in @work {
    if work.is_due_to_stop or not @is_beside(valve, work.places) { continue }
    expect position is :shut
    if @is_needed(valve, work.task, work.places) { expect @positions[valve] is :shut }
  }

  if not @is_by_a_route(valve) { expect position is :shut and @is_neglected(valve) }
  for number in @trips.keys() {
    places = @route(number)
    if position is :open and @is_beside(valve, places) {
      expect not @moving.any((other, target) => target is :shut and @is_beside(other, places))
    }

    if position is :open and @is_outlet(valve, number) {
      expect @trips[number].mishaps.is_empty()
      @trips[number].is_let_in = true
    }
  }

  @moving[valve] = position
  _ = @unordered.swap_remove(valve)
  _ = @jammed.swap_remove(valve)
  _ = @holdups.swap_remove(valve)
}

fn World.start(edit self, task: Task) {
  places = @route(task.transfer)
  pipes = places.filter(place => not is_vat(place))
  liquid = @trips[task.transfer].request.liquid
  expect @work.all(work => work.task.transfer != task.transfer)
  for valve in 0..@valves.size {
    if @is_beside(valve, places) and @positions[valve] is not :shut and not @is_on(valve, places) {
      expect not @unordered.has(valve)
    }

    if not @is_needed(valve, task, places) { continue }
    expect @positions[valve] is not :unknown
      and (@moving.get(valve) else @positions[valve]) == @positions[valve]
  }

  match task.job {
    :opening_measurement | :closing_measurement | :rinse => {
      for valve, position in @positions {
        if @is_needed(valve, task, places) { expect position is :shut }
      }

      expect @trips[task.transfer].is_drained == @trips[task.transfer].is_let_in
    }
    :stocktake => {
      expect places == [task.from] and task.to == task.from and @flood(task.from) == places
      expect not @moving.any((valve, _) => @is_beside(valve, places))
    }
    :drain => expect @flood(task.from) == [task.from] and @flood(task.to) == places[1..].reversed()
    :pump => {
      expect @trips[task.transfer].is_measured and @flood(task.from) == places
      expect places.last() == task.to and pipes.has(task.pump) and place_at(task.pump) is :pump
      expect @liters[task.from] >= task.liters and @liters[task.to] + task.liters <= capacity
      for pipe in pipes {
        earlier = @film[pipe] else continue
        expect earlier == liquid or harmless.has(HarmlessChange { earlier, later: liquid })
      }
    }
  }

  expect (task.job is :stocktake) == @trips[task.transfer].is_stocktake
  expect task.liters == @trips[task.transfer].request.liters
  @work.push(Work { task, places })
  @most_pumps = max(@most_pumps, @work.count(work => work.task.job is :pump))
}

fn World.report(edit self, valve: Int, position: Position) {
  @positions[valve] = position
  @plant.report_valve(valve, position)
}

fn World.move_valve(edit self) {
  valve = @rng.choice(@moving.keys()) else return
  target = @moving[valve]
  if @positions[valve] != target and @rng.below(3) == 0 { return @report(valve, :unknown) }
  _ = @moving.swap_remove(valve)
  @report(valve, target)
}

// Answers an order with where the valve is stuck. It would obey another.
fn World.jam_valve(edit self) {
  valve = @rng.choice(@moving.keys()) else return
  if @positions[valve] == @moving[valve] { return }
  _ = @moving.swap_remove(valve)
  @jammed.add(valve)
  if @is_by_a_route(valve) { @holdups.add(valve) }
  @report(valve, @positions[valve])
}

// If the valve has an order to stay where it is, this is its answer.
fn World.knock_valve(edit self) {
  valve = @rng.below(@valves.size)
  if @jammed.has(valve) or @positions[valve] is :unknown { return }
  if @moving.get(valve) is some(target) and target != @positions[valve] { return }
  _ = @moving.swap_remove(valve)
  @unordered.add(valve)
  for i in 0..@work.size {
    if @is_beside(valve, @work[i].places) { @work[i].is_due_to_stop = true }
  }

  for number in @trips.keys() {
    if @trips[number].is_measured and @is_beside(valve, @route(number)) {
      if @trips[number].mishaps.is_empty() and @is_outlet(valve, number) {
        @trips[number].is_let_in = true
      }

      @trips[number].mishaps.push(:valve_fault(valve))
    }
  }

  for end in [@valves[valve].a, @valves[valve].b] {
    @film[end] = taint
    if is_vat(end) and @books[end].suspect is none { @books[end].suspect = valve }
  }

  @report(
    valve,
    if @rng.below(2) == 0 { :unknown } else if @positions[valve] is :shut { :open } else { :shut },
  )
}

fn World.finish_work(edit self) {
  if @work.is_empty() { return }
  work = @work.swap_remove(@rng.below(@work.size))
  task = work.task
  if task.job.measures_both_vats() and (not work.is_stopping or @rng.below(2) == 0) {
    return @measure(work)
  }

  if task.job is :stocktake and (not work.is_stopping or @rng.below(2) == 0) {
    return @take_stock(work)
  }

  edit trip = @trips[task.transfer]
  match task.job {
    :pump => {
      // A pump that's stopped, or that trips, may have moved nothing.
      is_cut_short = work.is_stopping or @rng.below(4) == 0
      trip.sent = if is_cut_short { @rng.below(2) * @rng.below(task.liters) } else { task.liters }
      @liters[task.from] -= trip.sent
      trip.has_pump_stopped = true
      for place in work.places {
        if trip.sent > 0 and @film[place] != taint { @film[place] = trip.request.liquid }
      }
    }
    :drain if not work.is_stopping => {
      trip.received = max(trip.sent - @rng.below(4), 0)
      @liters[task.to] += trip.received
      trip.is_drained = true
    }
    :rinse => {
      for place in work.places {
        @film[place] = if work.is_stopping { taint } else { none }
      }
    }
    else => {}
  }

  @plant.report_ended(task.transfer, task.job)
}

fn World.measure(edit self, work: Work) {
  task = work.task
  seen = Measurement { from: @liters[task.from], to: @liters[task.to] }
  answer = @plant.report_measurement(task.transfer, task.job, seen)
  if work.is_stopping {
    expect answer is none
    return
  }

  @trips[task.transfer].is_measured = true
  if task.job is :opening_measurement {
    for vat in [task.from, task.to] { @check_book(vat, task.transfer) }
    if seen.from < task.liters { @trips[task.transfer].mishaps.push(:too_little) }
    if seen.to + task.liters > capacity { @trips[task.transfer].mishaps.push(:no_room) }
  }

  if task.job is :closing_measurement {
    expect answer is not none
    @enter(task.from, :sent, -@trips[task.transfer].sent, task.transfer)
    @enter(task.to, :received, @trips[task.transfer].received, task.transfer)
  }

  record = answer else return
  trip = @trips.swap_remove(task.transfer) else panic("it's recorded twice")
  expect record.request == trip.request and record.closing == seen
  expect (record.sent, record.received) == (trip.sent, trip.received)
  expect record.difference == trip.sent - trip.received
  first_stray = trip.mishaps.first_where(mishap => mishap is :valve_fault(_))
  expect record.outcome == (first_stray else trip.mishaps.first() else :pumped)
  if record.outcome is :pumped { expect trip.has_pump_stopped }
  @records.push(record)
}

fn World.take_stock(edit self, work: Work) {
  (number, vat) = (work.task.transfer, work.task.from)
  @plant.report_stocktake(number, @liters[vat])
  if work.is_stopping { return }
  @check_book(vat, number)
  _ = @trips.swap_remove(number)
  expect @plant.book(vat).balance == @liters[vat] and @route(number).is_empty()
}

fn World.request_stocktake(edit self, vat: Int) {
  number = @request_count
  @plant.request_stocktake(number, vat)
  request = Request { transfer: number, from: vat, to: vat, liquid: 0, liters: 0 }
  @trips[number] = Trip { request, is_stocktake: true }
  @request_count += 1
}

fn World.enter(edit self, vat: Int, kind: EntryKind, change: Int, number: Int? = none) {
  balance = (@books[vat].balance else 0) + change
  @books[vat].balance = balance
  suspect = if number is none { none } else { @books[vat].suspect.take() }
  @unfetched.push(Entry { vat, kind, change, balance, number, suspect })
}

fn World.check_book(edit self, vat: Int, number: Int) {
  match @books[vat].balance {
    none => @enter(vat, :first, @liters[vat], number)
    some(balance) => @enter(vat, :checked, @liters[vat] - balance, number)
  }
}

fn World.is_held(self, vat: Int) -> Bool { @trips.any((number, _) => @route(number).has(vat)) }

// Fills or empties a vat a little by hand, if it's idle. That may be declared, or left for a
// stocktake or the next transfer to find.
fn World.work_by_hand(edit self) {
  vat = @rng.below(vat_count)
  change = max(@rng.below(101) - 50, -@liters[vat])
  if @is_held(vat) {
    expect @plant.declare(vat, change) fails :vat_held
    expect @plant.bring_forward(vat, @liters[vat]) fails :vat_held
    return
  }

  @liters[vat] += change
  @brought_in += change
  if @rng.below(4) == 0 { return }
  if @rng.below(3) == 0 { return @request_stocktake(vat) }
  match @books[vat].balance {
    none => {
      @plant.bring_forward(vat, @liters[vat])
      @enter(vat, :first, @liters[vat])
    }
    some(balance) if change == 0 or balance + change < 0 =>
      expect @plant.declare(vat, change) fails :bad_amount
    some(_) => {
      @plant.declare(vat, change)
      @enter(vat, :declared, change)
    }
  }
}

fn World.fetch_entry(edit self) {
  entry = @plant.next_entry()
  expect entry == @unfetched.first()
  if entry is not none { @fetched.push(@unfetched.remove(0)) }
}

fn World.do_paperwork(edit self) {
  match @rng.below(50) {
    0 => @work_by_hand()
    1 => @request_stocktake(@rng.below(vat_count))
    2..=5 => @fetch_entry()
    else => {}
  }
}

fn World.request(edit self) {
  from = @rng.below(vat_count)
  to = (from + 1 + @rng.below(vat_count - 1)) % vat_count
  request = Request {
    transfer: @request_count,
    from,
    to,
    liquid: @rng.below(3),
    liters: 1 + @rng.below(600),
  }

  @plant.request(request)
  @trips[request.transfer] = Trip { request }
  @request_count += 1
}

fn World.cancel_any(edit self) {
  number = @rng.choice(@trips.keys()) else return
  if @plant.is_waiting(number) or not @route(number).is_empty() { @cancel(number) }
}

fn World.cancel(edit self, number: Int) {
  for valve in @holdups_of(number) { _ = @holdups.swap_remove(valve) }
  places = @route(number)
  for valve in 0..@valves.size {
    if @is_beside(valve, places) { @unordered.add(valve) }
  }

  is_measured = @trips[number].is_measured
  expect @plant.cancel(number) == is_measured
  for edit work in @work {
    if work.task.transfer == number and (work.task.job is :pump or not is_measured) {
      work.is_due_to_stop = true
    }
  }

  edit trip = @trips[number]
  trip.is_canceled = true
  if not trip.has_pump_stopped { trip.mishaps.push(:canceled) }
}

fn World.holdups_of(self, number: Int) -> List<Int> {
  @holdups.keys().filter(valve => @is_beside(valve, @route(number)))
}

// Does what an operator would about a jam.
fn World.cancel_held_up(edit self) {
  @cancel(@trips.keys().first_where(number => not @holdups_of(number).is_empty()) else return)
}

// Now and then takes a valve out of service, or puts one back, whatever it's doing.
fn World.do_maintenance(edit self) {
  valve = @rng.below(@valves.size)
  match @rng.below(40) {
    0 => {
      @plant.take_out_of_service(valve)
      @out_of_service.add(valve)
    }
    1..=5 => @put_back(valve)
    else => return
  }

  for id in 0..@valves.size {
    expect @plant.is_out_of_service(id) == @out_of_service.has(id)
  }

  @follow_orders()
}

fn World.put_back(edit self, valve: Int) {
  @plant.put_back_in_service(valve)
  _ = @out_of_service.swap_remove(valve)
}

// Answers every order. A transfer that then stands still must be held up by a jam, and is canceled.
fn World.come_to_rest(edit self) {
  loop {
    if @moving.is_empty() and @work.is_empty() {
      standing = @trips.keys().filter(number => not @route(number).is_empty())
      for number in standing { expect not @holdups_of(number).is_empty() }
      @cancel(standing.first() else return)
      @follow_orders()
    }

    @move_valve()
    @follow_orders()
    @finish_work()
    @follow_orders()
  }
}

// Runs for a while, with `mishaps` and `requests` in each thousand events, and then lets the plant
// come to rest.
fn run(
  seed: u32,
  event_count: Int,
  mishaps: Int,
  requests: Int = 25,
  has_clerk: Bool = false,
  has_fitter: Bool = false,
) -> World {
  var world = World(seed)
  for _ in 0..event_count {
    roll = world.rng.below(1000)
    if roll < mishaps {
      match roll % 6 {
        0 | 3 => world.cancel_any()
        5 => world.jam_valve()
        else => world.knock_valve()
      }
    } else if roll < mishaps + requests {
      world.request()
    } else if roll < mishaps + requests + 20 {
      world.cancel_held_up()
    } else if roll < 850 {
      world.move_valve()
    } else {
      world.finish_work()
    }

    if has_clerk { world.do_paperwork() }
    world.follow_orders()
    if has_fitter { world.do_maintenance() }
  }

  world.come_to_rest()
  for valve in world.out_of_service.keys() {
    world.put_back(valve)
    world.follow_orders()
    world.come_to_rest()
  }

  // Every request has ended, with a record unless it was canceled before it was measured.
  for number, trip in world.trips {
    expect trip.is_canceled and not trip.is_measured
    expect not world.plant.is_waiting(number) and world.plant.route(number).is_empty()
  }

  // The clerk's books account for every liter.
  expect world.liters.sum() + world.records.sum(record => record.difference)
    == vat_count * liters_at_first + world.brought_in
  for _ in 0..=world.unfetched.size { world.fetch_entry() }
  for vat in 0..vat_count {
    changes = world.fetched.filter(entry => entry.vat == vat).map(entry => entry.change)
    expect changes.sum() == (world.plant.book(vat).balance else 0)
  }

  world
}

test "transfers that run at the same time do no harm, and all end" (seed: u32, mishaps: u8) {
  _ = run(seed, 400, mishaps % 60)
}

test "the books are right while the clerk works beside the transfers" (
  seed: u32,
  mishaps: u8,
  requests: u8,
) {
  _ = run(seed, 400, mishaps % 60, requests % 30, has_clerk: true)
}

test "routes avoid the valves that are out of service, and all work ends once they're back" (
  seed: u32,
  mishaps: u8,
) {
  _ = run(seed, 400, mishaps % 60, has_clerk: true, has_fitter: true)
}

test "transfers all end when a valve jams after the transfer that ordered it has gone" {
  _ = run(3_747_303_177, 400, 55)
}

test "a long day has several pumps running at once, and every kind of ending" {
  world = run(1, 10_000, 15)
  expect world.most_pumps >= 2
  expect world.records.any(record => record.outcome is :valve_fault(_))
  for outcome in [Outcome.pumped, :too_little, :no_room, :canceled] {
    expect world.records.any(record => record.outcome == outcome)
  }
}

// On a busy day every vat has a queue, so a stocktake comes too soon after a measurement to find
// much.
test "a quiet day with the clerk has every kind of entry, and stocktakes that find a loss" {
  world = run(1, 10_000, 15, requests: 5, has_clerk: true)
  for kind in EntryKind.all { expect world.fetched.any(entry => entry.kind == kind) }
  expect world.fetched.any(entry => {
    is_stocktake = world.records.all(record => entry.number != record.request.transfer)
    is_stocktake and entry.kind is :checked and entry.change < 0
  })

  expect world.fetched.any(entry => entry.suspect is not none)
}
