// Takes one transfer through its stages, on a route that it has to itself. A stocktake is a
// transfer that ends with the one measurement of its first stage.

import ./order { Job, Order, Task }
import ./record { Measurement, Outcome, Record, Request }
import ./residue { Residues }
import ./route { Route }
import ./stage { Stage }
import ./valves { Position, ValveState, is_left_open }

pub type Activity =
  | setting_valves
  | running(Job)
  | to_stop(Job)  // The job has to be broken off, and the plant hasn't been told yet.
  | stopping(Job)

pub type Transfer {
  pub readonly request: Request,
  pub readonly route: Route,
  pub readonly stage: Stage = :preparing,
  pub readonly activity: Activity = :setting_valves,
  pub readonly opening: Measurement? = none,
  pub readonly capacity: Int,  // The receiving vat's.
  pub readonly outcome: Outcome = :pumped,
}
  claim if @opening is some(opening) { opening.is_in_range() } else { @stage is :preparing | :over }
  claim @request.is_stocktake() == @route.valves.is_empty()
  // A stocktake has no other job, and never gets as far as opening a valve.
  claim if @request.is_stocktake() { @opening is none }
  claim if @job() is some(job) { (job is :stocktake) == @request.is_stocktake() }
  claim if @stage is :preparing { @opening is none }
  claim if @job() is some(job) { is_job_of(@stage, job) }
  claim if @stage is :preparing { @outcome is :pumped | :canceled }
  claim if @outcome is :too_little | :no_room { @stage is :over }
  // No valve is opened unless the liquid is there, and would fit.
  claim if @opening is some(opening) and @stage is not :over {
    @request.liters <= opening.from and opening.to + @request.liters <= @capacity
  }
  // Once something has gone wrong, all that can be left of the way to the pump is a job to stop.
  claim if @outcome is not :pumped and @stage is :preparing | :proving | :pumping {
    @activity is :to_stop(_) | :stopping(_)
  }
  claim every method { @follows(old self) }

table is_job_of(stage: Stage, job: Job) -> Bool {
  :preparing | :rinse or :opening_measurement or :stocktake => true
  :pumping   | :pump                => true
  :draining  | :drain               => true
  :rinsing   | :rinse               => true
  :closing   | :closing_measurement => true
  _          | _                    => false
}

pub fn Transfer.new(request: Request, take route: Route, capacity: Int) -> Transfer {
  proved require request.is_stocktake() == route.valves.is_empty()

  Transfer { request, route, capacity }
}

// Returns the job that the plant was given and hasn't yet answered.
pub fn Transfer.job(self) -> Job? {
  claim every job: Job {
    (result == job)
      == (@activity == :running(job) or @activity == :to_stop(job) or @activity == :stopping(job))
  }

  match @activity {
    :setting_valves => none
    :running(job) | :to_stop(job) | :stopping(job) => job
  }
}

// Returns the order that's due, and notes that it has been given.
pub fn Transfer.next_order(
  edit self,
  edit states: [ValveState],
  edit residues: Residues,
) -> Order? {
  proved require @route.is_within(states.size), @has_pipes_in(residues), @has_fit_pipes(residues)
  proved require every at in 1..@route.valves.size { @route.valves[at] != @route.valves[0] }
  proved require every valve in @route.branches { not @route.valves.has(valve) }

  claim have_noted(states, old states, result) and @has_been_told(result, old self)
  claim if result is some(:start(task) | :stop(task)) { @owns(task) }
  claim if old @activity is :to_stop(_) { result is some(:stop(_)) }

  // It moves only its own valves, apart from shutting its branches.
  claim every id, state in states {
    was = (old states)[id]
    state.reported == was.reported
      and (state.ordered == was.ordered
        or @route.valves.has(id)
        or (@route.branches.has(id) and state.ordered is :shut))
  }

  claim if (old self).is_undisturbed(old states) { @is_undisturbed(states) }
  claim every id, before in old states {
    if before.is_confirmed(:shut) and not @route.valves.has(id) { identical(states[id], before) }
  }

  claim if result is none {
    self == old self and identical(states, old states) and identical(residues, old residues)
  }

  claim if result is none and @stage is not :over { @awaits_answer(states) }
  claim if result is none and @stage is not :over and @is_undisturbed(states) {
    @has_shut_leaks(states)
  }

  claim if result is some(:shut_valve(valve)) and @job() is not none {
    @route.branches.has(valve) or @route.valves[..@shut_count()].has(valve)
  }

  claim if result is some(:open_valve(valve)) { @route.valves.has(valve) and @opening is not none }
  claim if result is some(:open_valve(_)) {
    every id in @route.branches { (old states)[id].is_confirmed(:shut) }
  }

  claim if @is_let_in_by(result) {
    @stage is :pumping
  } else {
    @stage.progress() == (old @stage).progress()
  }

  claim if result is some(:start(task)) and task.job is :pump {
    @gave(task) and @opening is not none and @outcome is :pumped
  }

  claim @has_fit_pipes(residues)
  claim if result is some(:start(_)) {
    @is_confirmed(states)
      and every valve in @route.branches { not states[valve].needs_order(:shut) }
  }

  claim if @is_let_in_by(result) {
    (old residues).suit(@route.pipes(), @request.liquid)
      and residues.follow(old residues, @route.pipes(), :opened_to(@request.liquid))
  } else {
    identical(residues, old residues)
  }

  if @activity is :setting_valves { @change_stage(states, edit residues) }
  match @activity {
    :setting_valves => @work_toward_job(edit states, residues)
    // A branch that the job didn't wait for may need its order again.
    :running(_) => if @stage.needed_branches is :all { none } else { @order_shut(edit states) }
    :to_stop(job) => {
      @activity = :stopping(job)
      :stop(@task(job))
    }
    // A valve that should be shut may be leaking, so it can't wait. The rest of the route can,
    // since a pump mustn't run against a shut valve.
    :stopping(_) => @order_shut(edit states)
  }
}

// Makes the changes of stage that the valves call for. The others come from a job's end or a fault.
fn Transfer.change_stage(edit self, states: [ValveState], edit residues: Residues) {
  proved require @route.is_within(states.size), @has_pipes_in(residues)
  proved require @activity is :setting_valves

  match @stage {
    :proving if @is_confirmed(states) => {
      @stage = :pumping
      residues.set(@route.pipes(), :opened_to(@request.liquid))
    }
    :draining if @has_to_seal(states) => @stage = :sealing
    :sealing if @is_confirmed(states) => @stage = :draining
    else => {}
  }
}

// Whether a branch is leaking, and the way to the receiving vat is all that's left to order shut.
// Until then that way stays open, in case the branch shuts first.
fn Transfer.has_to_seal(self, states: [ValveState]) -> Bool {
  proved require @route.is_within(states.size)

  @route.branches.any(valve => states[valve].reported is some(:open | :unknown))
    and @next_to_shut(states) is none
    and first_needing_order(@route.valves, :shut, states) is not none
}

// Orders a valve that's out of place, or starts the stage's job once they're all confirmed.
fn Transfer.work_toward_job(edit self, edit states: [ValveState], residues: Residues) -> Order? {
  proved require @route.is_within(states.size), @has_pipes_in(residues)
  proved require @activity is :setting_valves

  if @order_shut(edit states) is some(order) { return order }

  // Nothing is opened until all that should be shut is confirmed shut.
  if not @is_confirmed_shut(states) { return none }
  if not @is_confirmed_open(states) { return @order_open(edit states) }

  job = try @due_job(residues)
  @activity = :running(job)
  :start(@task(job))
}

fn Transfer.due_job(self, residues: Residues) -> Job? {
  proved require @has_pipes_in(residues)

  match @stage {
    :preparing if @request.is_stocktake() => :stocktake
    :preparing if residues.would_taint(@route.pipes(), @request.liquid) => :rinse
    :preparing => :opening_measurement
    :pumping => :pump
    :draining => :drain
    :rinsing => :rinse
    :closing => :closing_measurement
    :proving | :sealing | :over => none
  }
}

// Whether the plant is taking a measurement that will count, of two vats or a stocktake's one.
pub fn Transfer.is_measuring(self) -> Bool {
  @activity is :running(:opening_measurement | :closing_measurement | :stocktake)
}

// Ends a job that gives no measurement. One that was broken off is done again, unless it's the
// pump.
pub fn Transfer.end_job(edit self, edit residues: Residues, does_next_need_rinse: Bool) {
  proved require @job() is not none, not @is_measuring(), @has_pipes_in(residues)
  claim if (old self).has_fit_pipes(old residues) { @has_fit_pipes(residues) }
  claim every place, residue in residues.by_place {
    @route.places.has(place) or (old residues).by_place.get(place) == residue
  }

  claim residues.by_place.size == old residues.by_place.size
  claim identical(residues.harmless, old residues.harmless)

  is_done = @activity is :running(_)
  if @job() is some(:rinse) {
    residues.set(@route.pipes(), if is_done { :clean } else { :unknown })
  }

  @activity = :setting_valves
  match @stage {
    :preparing if @outcome is :canceled => @stage = :over
    :pumping => @stage = :draining
    :draining if is_done => @stage = if does_next_need_rinse { :rinsing } else { :closing }
    :rinsing if is_done => @stage = :closing
    else => {}
  }
}

// Responds to a valve of the route, or a branch, that has left its place.
pub fn Transfer.note_stray(edit self, valve: Size, edit residues: Residues) {
  proved require @has_pipes_in(residues), @stage is not :over
  claim @is_faulted_from(old self, valve)
  claim residues.follow(old residues, if @opening is none { [] } else { @route.pipes() }, :unknown)

  // Once the route has been opened, whatever got in may be anywhere along it.
  if @stage is not :preparing { residues.set(@route.pipes(), :unknown) }

  // What the sending vat has let out belongs in the receiving vat, just as if it had been sent.
  if @stage is :proving and valve == @route.valves[0] { @stage = :draining }
  @break_off()
  if @opening is not none and @outcome is not :valve_fault(_) { @outcome = :valve_fault(valve) }
}

// Tells each transfer that depends on this valve that it has left its place.
pub fn note_stray_in(edit transfers: [Transfer], valve: Size, edit residues: Residues) {
  proved require every each in transfers { each.has_pipes_in(residues) and each.stage is not :over }
  claim every at, before in old transfers { transfers[at].has_met_stray(before, valve) }
  claim residues.by_place.size == old residues.by_place.size
  claim identical(residues.harmless, old residues.harmless)
  claim are_exposed(residues, old residues, old transfers, valve)

  for at in 0..transfers.size {
    invariant every i, before in old transfers {
      if i < at { transfers[i].has_met_stray(before, valve) } else { transfers[i] == before }
    }

    invariant are_exposed(residues, old residues, (old transfers)[..at], valve)

    if transfers[at].route.depends_on(valve) { transfers[at].note_stray(valve, edit residues) }
  }
}

pub spec fn Transfer.has_met_stray(self, before: Transfer, valve: Size) -> Bool {
  if before.route.depends_on(valve) { @is_faulted_from(before, valve) } else { self == before }
}

// Says that the pipes of each measured transfer that depends on this valve may now hold anything,
// and that the rest are as they were.
pub spec fn are_exposed(now: Residues, was: Residues, transfers: [Transfer], valve: Size) -> Bool {
  every place, residue in now.by_place {
    is_exposed = any each in transfers {
      each.opening is not none and each.route.depends_on(valve) and each.route.pipes().has(place)
    }

    if is_exposed { residue is :unknown } else { was.by_place.get(place) == residue }
  }
}

// Gives up what's left of the pumping. What has been measured still has to be accounted for.
pub fn Transfer.cancel(edit self) {
  if @stage is not :preparing | :proving | :pumping { return }
  @break_off()
  if @outcome is :pumped { @outcome = :canceled }
  if @stage is :preparing and @activity is :setting_valves { @stage = :over }
}

// Has the unanswered orders for the route's valves and branches sent again, since one may have
// jammed.
pub fn Transfer.retry_orders(self, edit states: [ValveState]) {
  proved require @route.is_within(states.size)
  claim every id, state in states {
    before = (old states)[id]
    if @route.depends_on(id) { state.is_retried_from(before) } else { identical(state, before) }
  }

  for valve in @route.valves + @route.branches { states[valve].retry_order() }
}

// Lets the orders of a transfer that has ended stand, but with no one waiting on them. A valve that
// another transfer depends on is left to that one.
pub fn Transfer.leave_orders_standing(self, transfers: [Transfer], edit states: [ValveState]) {
  proved require @route.is_within(states.size)
  claim every id, state in states {
    before = (old states)[id]
    is_left = @route.depends_on(id) and not @shares(id, transfers)
    if is_left { state.is_left_standing_from(before) } else { identical(state, before) }
  }

  valves = @route.valves + @route.branches
  for done, valve in valves {
    invariant every id, state in states {
      before = (old states)[id]
      is_left = valves[..done].has(id) and not @shares(id, transfers)
      if is_left { state.is_left_standing_from(before) } else { identical(state, before) }
    }

    // Few valves have an order outstanding, so this spares most of them the search.
    if states[valve].is_outstanding() and not @shares(valve, transfers) {
      states[valve].leave_order_standing()
    }
  }
}

// Whether any other of these transfers depends on the valve.
pub fn Transfer.shares(self, valve: Size, transfers: [Transfer]) -> Bool {
  transfers.any(each => each.request.transfer != @request.transfer and each.route.depends_on(valve))
}

// Stops any job, and makes sure that the pump isn't started afterward.
fn Transfer.break_off(edit self) {
  match (@activity, @stage) {
    (:running(job), _) => @activity = :to_stop(job)
    (:setting_valves, :proving) => @stage = :closing
    (:setting_valves, :pumping) => @stage = :draining
    else => {}
  }
}

// Takes the measurement that was ordered, and returns the record if that ends the transfer.
pub fn Transfer.measure(edit self, measurement: Measurement, edit states: [ValveState]) -> Record? {
  proved require @route.is_within(states.size), measurement.is_in_range()
  proved require @is_measuring(), not @request.is_stocktake()
  claim if result is some(record) {
    @stage is :over
      and record.is_balanced()
      and record.request == @request
      and record.outcome == @outcome
      and record.opening == (old @opening else measurement)
      and record.closing == measurement
  } else {
    @stage is :proving and @activity is :setting_valves and @opening == measurement
  }

  claim @outcome
    == if old @opening is none {
      foreseen_outcome(@request, measurement, @capacity)
    } else {
      old @outcome
    }

  claim (result is none) == (old @opening is none and @outcome is :pumped)
  claim if result is none {
    every id, state in states {
      before = (old states)[id]
      if @route.branches.has(id) { state.is_doubted_from(before) } else { identical(state, before) }
    }
  } else {
    identical(states, old states)
  }

  @activity = :setting_valves
  opening = @opening else measurement
  if @stage is :preparing {
    @opening = measurement
    @outcome = foreseen_outcome(@request, measurement, @capacity)
    if @outcome is :pumped {
      // The route's own valves are about to move. The branches are proved afresh too.
      doubt_all(@route.branches, edit states)
      @stage = :proving
      return none
    }
  }

  @stage = :over
  Record.new(@request, @outcome, opening, measurement)
}

// Ends a stocktake whose vat has been measured.
pub fn Transfer.end_stocktake(edit self) {
  proved require @activity is :running(:stocktake)

  (@stage, @activity) = (:over, :setting_valves)
}

fn doubt_all(valves: [Size], edit states: [ValveState]) {
  proved require every valve in valves { valve < states.size }
  claim every id, state in states {
    before = (old states)[id]
    if valves.has(id) { state.is_doubted_from(before) } else { identical(state, before) }
  }

  for valve in valves { states[valve].doubt() }
}

fn foreseen_outcome(request: Request, opening: Measurement, capacity: Int) -> Outcome {
  if opening.from < request.liters { return :too_little }
  if i128(opening.to) + request.liters > capacity { :no_room } else { :pumped }
}

// Returns how many of the route's valves are shut in this stage, counting from the sending vat. The
// rest are open.
pub fn Transfer.shut_count(self) -> Size {
  match @stage.opened {
    :nothing => @route.valves.size
    :all_but_outlet => 1
    :all => 0
  }
}

// Returns the branches that have to be confirmed shut in this stage.
fn Transfer.needed_branches(self) -> [Size] {
  match @stage.needed_branches {
    :all => @route.branches
    :those_of_the_vats => @route.vat_branches
  }
}

fn Transfer.is_confirmed(self, states: [ValveState]) -> Bool {
  proved require @route.is_within(states.size)

  @is_confirmed_open(states) and @is_confirmed_shut(states)
}

fn Transfer.is_confirmed_open(self, states: [ValveState]) -> Bool {
  proved require @route.is_within(states.size)

  @route.valves[@shut_count()..].all(valve => states[valve].is_confirmed(:open))
}

fn Transfer.is_confirmed_shut(self, states: [ValveState]) -> Bool {
  proved require @route.is_within(states.size)

  @needed_branches().all(valve => states[valve].is_confirmed(:shut))
    and @route.valves[..@shut_count()].all(valve => states[valve].is_confirmed(:shut))
}

// Returns the first valve that this stage has shut and that needs an order, branches first.
fn Transfer.next_to_shut(self, states: [ValveState]) -> Size? {
  proved require @route.is_within(states.size)

  first_needing_order(@route.branches, :shut, states)
    else first_needing_order(@route.valves[..@shut_count()], :shut, states)
}

fn Transfer.order_shut(self, edit states: [ValveState]) -> Order? {
  proved require @route.is_within(states.size)

  valve = try @next_to_shut(states)
  states[valve].order(:shut)
  :shut_valve(valve)
}

fn Transfer.order_open(self, edit states: [ValveState]) -> Order? {
  proved require @route.is_within(states.size)

  valve = try first_needing_order(@route.valves[@shut_count()..], :open, states)
  states[valve].order(:open)
  :open_valve(valve)
}

fn first_needing_order(valves: [Size], position: Position, states: [ValveState]) -> Size? {
  proved require every valve in valves { valve < states.size }

  valves[try valves.find_where(valve => states[valve].needs_order(position))]
}

// Says that the valve that the order names has had that order, and that no other valve changed.
pub spec fn have_noted(states: [ValveState], before: [ValveState], order: Order?) -> Bool {
  states.size == before.size and every id, state in states {
    match order {
      some(:shut_valve(valve)) if valve == id => state.follows(before[id], :order(:shut))
      some(:open_valve(valve)) if valve == id => state.follows(before[id], :order(:open))
      else => identical(state, before[id])
    }
  }
}

pub spec fn Transfer.is_new(self) -> Bool {
  @stage is :preparing and @activity is :setting_valves and @opening is none and @outcome is :pumped
}

// Says that this is the same transfer as before, on the same route, and that it hasn't gone back to
// an earlier stage. It has any opening measurement that it had, and the first thing that went
// wrong, except that a stray valve takes the place of a cancel.
pub spec fn Transfer.follows(self, before: Transfer) -> Bool {
  @request == before.request
    and @route == before.route
    and @capacity == before.capacity
    and (before.opening is none or @opening == before.opening)
    and (before.outcome is :pumped
      or @outcome == before.outcome
      or (before.outcome is :canceled and @outcome is :valve_fault(_)))
    and @stage.progress() >= before.stage.progress()
}

// Says that the transfer has been canceled, which changes nothing once its pump has stopped.
pub spec fn Transfer.is_canceled_from(self, before: Transfer) -> Bool {
  if before.stage is :draining | :sealing | :rinsing | :closing { return self == before }
  outcome = if before.outcome is :pumped { Outcome.canceled } else { before.outcome }
  @is_broken_off_from(before, outcome, has_leaked: false)
}

// Says that the transfer has met this stray valve, which is its outcome if it's the first since the
// opening measurement.
pub spec fn Transfer.is_faulted_from(self, before: Transfer, valve: Int) -> Bool {
  is_first = before.opening is not none and before.outcome is not :valve_fault(_)
  outcome = if is_first { Outcome.valve_fault(valve) } else { before.outcome }
  @is_broken_off_from(before, outcome, has_leaked: before.route.valves.first() == valve)
}

// Says that a running job is marked to be stopped, and that this is now the outcome. A route that
// was being proved is drained only if the sending vat has leaked into it.
spec fn Transfer.is_broken_off_from(
  self,
  before: Transfer,
  outcome: Outcome,
  has_leaked: Bool,
) -> Bool {
  @follows(before)
    and @opening == before.opening
    and @outcome == outcome
    and @activity
      == (if before.activity is :running(job) { :to_stop(job) } else { before.activity })
    and @stage == match (before.activity, before.stage) {
      (:setting_valves, :proving) => if has_leaked { :draining } else { :closing }
      (:setting_valves, :pumping) => :draining
      else => before.stage
    }
}

// Says that the order opens the route's first valve.
pub spec fn Transfer.is_let_in_by(self, order: Order?) -> Bool {
  order is some(:open_valve(valve)) and @route.valves.first() == valve
}

// Says that the task is this transfer's, and that the plant is now doing it.
pub spec fn Transfer.gave(self, task: Task) -> Bool {
  @owns(task) and @activity == :running(task.job)
}

// Says that the transfer has just started or stopped a job if, and only if, the order says so.
pub spec fn Transfer.has_been_told(self, order: Order?, before: Transfer) -> Bool {
  match order {
    some(:start(task)) if task.transfer == @request.transfer =>
      @gave(task) and before.activity is :setting_valves
    some(:stop(task)) if task.transfer == @request.transfer =>
      @owns(task) and before.activity == :to_stop(task.job) and @activity == :stopping(task.job)
    else => @activity == before.activity
  }
}

spec fn Transfer.owns(self, task: Task) -> Bool {
  task.transfer == @request.transfer
    and task.from == @request.from
    and task.to == @request.to
    and task.pump == (@route.pump else -1)
    and task.liters == @request.liters
}

pub spec fn Transfer.is_undisturbed(self, states: [ValveState]) -> Bool {
  if @activity is :running(_) {
    @route.is_within(states.size)
      and (every valve in @route.branches { states[valve].ordered is :shut })
      and (every valve in @needed_branches() { states[valve].is_at(:shut) })
      and every i, valve in @route.valves {
        states[valve].is_at(if i < @shut_count() { :shut } else { :open })
      }
  } else if @activity is :setting_valves and @stage is :proving | :pumping {
    @route.is_within(states.size) and every valve in @route.branches { states[valve].is_at(:shut) }
  }
}

// Says that the plant has yet to answer the transfer's job, or else an order for a valve that this
// stage needs.
pub spec fn Transfer.awaits_answer(self, states: [ValveState]) -> Bool {
  @activity is :running(_) | :stopping(_)
    or (@activity is :setting_valves and any id, state in states {
      (@route.valves.has(id) or @needed_branches().has(id)) and state.is_awaited()
    })
}

// Says that none of the valves that this stage has shut is left open, and that if a branch is
// leaking and there's no job, the whole route is shut or has been ordered shut.
pub spec fn Transfer.has_shut_leaks(self, states: [ValveState]) -> Bool {
  @route.is_within(states.size)
    and (every valve in @route.branches { not is_left_open(states[valve]) })
    and every at, valve in @route.valves { at >= @shut_count() or not is_left_open(states[valve]) }
    and if @job() is none
        and any valve in @route.branches { states[valve].reported is some(:open | :unknown) } {
          every valve in @route.valves { not states[valve].needs_order(:shut) }
        }
}

// Says that while nothing has gone wrong, the pipes suit the liquid from the opening measurement
// on, and have held nothing else since it was let in.
pub spec fn Transfer.has_fit_pipes(self, residues: Residues) -> Bool {
  if @activity is :running(:opening_measurement) or @stage is :proving {
    residues.suit(@route.pipes(), @request.liquid)
  } else if @stage is :pumping | :draining | :sealing and @outcome is :pumped {
    residues.are_opened_to(@route.pipes(), @request.liquid)
  }
}

pub spec fn Transfer.has_pipes_in(self, residues: Residues) -> Bool {
  every place in @route.places { place < residues.by_place.size }
}

fn Transfer.task(self, job: Job) -> Task {
  claim @owns(result) and result.job == job

  Task {
    transfer: @request.transfer,
    job,
    from: @request.from,
    to: @request.to,
    pump: @route.pump else -1,
    liters: @request.liters,
  }
}
