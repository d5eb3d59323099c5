// Sets valve routes between a distillery's vats, for a plant program in C. That program reports
// what happens, and after each report, request, cancel or change in a valve's service, calls
// next_order until there's nothing more to do.

// A panic would end the plant program, perhaps with a pump running.
must not panic

part src/rules

import ./src/book { Book, Books, Entry }
import ./src/choice
import ./src/layout { BadLayout, Layout, Place, Valve, is_sound, max_liters }
import ./src/order { Job, Order }
import ./src/queue
import ./src/record { Measurement, Outcome, Record, Request }
import ./src/residue { HarmlessChange, Residue, Residues }
import ./src/route { Route }
import ./src/transfer { Transfer, have_noted, note_stray_in }
import ./src/valves { Position, ValveState, is_left_open }

// Why a call was refused. A refused call changes nothing.
pub type Refusal =
  | number_in_use  // A transfer or stocktake with that number is waiting or under way.
  | not_two_vats  // A request has to name two different vats.
  | bad_amount  // An amount or a balance would be negative or over max_liters, or is for nothing.
  | no_route  // The vats aren't joined through a pump, whatever is free or in service.
  | no_such_valve
  | no_such_transfer
  | not_ordered  // The transfer isn't waiting for that report.
  | not_a_vat
  | vat_held         // A transfer or stocktake holds the vat.
  | balance_unknown  // There's nothing to add a declaration to.
  | balance_known    // It's too late to bring a balance forward.

pub type Plant {
  layout: Layout,
  states: List<ValveState>,  // One for each of the layout's valves.
  residues: Residues,
  books: Books,
  waiting: List<Request> = [],  // Oldest first.
  active: List<Transfer> = [],
  strays: Set<Size> = Set(),  // The valves that have strayed, and not been reported shut since.
  out_of_service: Set<Size> = Set(),  // The valves that no new route may go through.
}
  claim @states.size == @layout.valves.size and @residues.by_place.size == @layout.places.size
  claim @books.by_place.size == @layout.places.size
  claim every request in @waiting { queue.is_well_formed(@layout, request) }
  claim every transfer in @active { queue.is_routed(@layout, transfer) }
  claim every transfer in @active { transfer.stage is not :over }
  claim queue.are_numbered_apart(@waiting, @active)
  // **In turn.** A request waits only while each route that it may take has a place that a
  // transfer holds, or a vat that an older request is waiting for.
  claim queue.are_held_up(@layout, @out_of_service, @waiting, @active)
  // **Kept apart.** Two transfers never share a pipe, a pump or a vat.
  claim queue.are_apart(@active)
  // **Watched.** For as long as a job is left running, every valve on or beside its route was last
  // ordered and last reported where the job needs it, except that a closing measurement needs no
  // report from a side branch away from its vats. For as long as the route is being opened for the
  // pump, each side branch was last ordered and last reported shut.
  claim every transfer in @active { transfer.is_undisturbed(@states) }
  // **Stocktakes.** For as long as a stocktake's answer would count, no valve of its vat is ordered
  // open, or reported anything but shut.
  claim every transfer in @active {
    if transfer.activity is :running(:stocktake) {
      is_kept_shut(@layout, @states, transfer.request.from)
    }
  }
  // **Rinsed.** From its opening measurement to its drain, a transfer's pipes suit its liquid,
  // unless something has gone wrong.
  claim every transfer in @active { transfer.has_fit_pipes(@residues) }
  // **Entered.** Between a transfer's two measurements, its vats' balances are the opening one.
  claim every transfer in @active {
    if transfer.opening is some(opening) { balances_match(@books, transfer.request, opening) }
  }
  // **Shut off.** Off the routes of measured transfers, every valve is meant to be shut, and one
  // that's reported otherwise is among the strays.
  claim every id, state in @states {
    is_in_use(@active, id)
      or (state.ordered is :shut and (state.reported is none | some(:shut) or @strays.has(id)))
  }
  claim every id in @strays { @states.get(id)?.reported is some(:open | :unknown) }

// Only the plant program can say where a valve is. This covers any call that's added later. Each
// export says so too, since the C header lists a `claim every method` as unproved even when it's
// proved.
claim never uses ValveState.report except [Plant.report_valve]

// Makes a plant with no transfers. From then on, a place or a valve is known by its position in
// these lists. Unless `are_pipes_clean`, each pipe is rinsed before it's first used.
export fn Plant.new(
  places: [Place],
  valves: [Valve],
  harmless: [HarmlessChange],
  are_pipes_clean: Bool,
) -> Plant fails BadLayout {
  claim succeeds == is_sound(places, valves)
  claim if succeeds {
    result.layout.places == places and result.layout.valves == valves
  }

  claim if succeeds { result.waiting.is_empty() and result.active.is_empty() }

  // **Interlock.** No valve starts out confirmed.
  claim if succeeds {
    every state in result.states { state.history.is_empty() }
  }

  // **Rinsed.** The pipes start as the plant program says, and only its changes are harmless.
  claim if succeeds {
    (every first in result.residues.by_place {
      first == if are_pipes_clean { :clean } else { :unknown }
    })
      and every change: HarmlessChange {
        result.residues.harmless.has(change) == harmless.has(change)
      }
  }

  // **Entered.** Each book starts out blank.
  claim if succeeds {
    result.books.made.is_empty() and every book in result.books.by_place { book == Book {} }
  }

  // **Out of service.** All valves start in service.
  claim if succeeds { result.out_of_service.is_empty() }

  Plant {
    layout: Layout.new(places, valves),
    states: List.filled(valves.size, ValveState()),
    residues: Residues(places.size, if are_pipes_clean { :clean } else { :unknown }, harmless),
    books: Books(places.size),
  }
}

// Asks for a transfer, which waits until a route is free.
export fn Plant.request(edit self, request: Request) fails Refusal {
  // **Acted on.** A request is refused only for one of these reasons. Otherwise it's waiting, or
  // has a route.
  claim (fails :number_in_use) == (old self).knows(request.transfer)
  claim if fails :not_two_vats { not queue.is_between_vats(@layout, request) }
  claim if fails :bad_amount { not 1 <= request.liters <= max_liters }
  claim if fails :no_route { not can_be_routed(@layout, request) }
  claim if fails {
    fails :number_in_use | :not_two_vats | :bad_amount | :no_route
  }

  claim if succeeds {
    @has_queued(request)
      and queue.is_between_vats(@layout, request)
      and 1 <= request.liters <= max_liters
      and can_be_routed(@layout, request)
  }

  claim if fails { identical(self, old self) }

  // **In turn.** It joins the back of the queue.
  claim if succeeds { queue.is_served_in_turn(old @waiting + [request], @waiting) }

  // **Never lost.** No other transfer is disturbed.
  claim @keeps_others(old self, request.transfer)

  // **Out of service.** The same valves are out, and each new route avoids them.
  claim @heeds_service(old self)

  // Nothing else changes, so no valve (**Interlock**), pipe (**Rinsed**) or book (**Entered**).
  claim identical(self, Plant { ..old self, waiting: @waiting, active: @active })

  if @has_number(request.transfer) { fail :number_in_use }
  if request.from == request.to
      or @layout.capacity(request.from) is none
      or @layout.capacity(request.to) is none {
    fail :not_two_vats
  }

  if not 1 <= request.liters <= max_liters { fail :bad_amount }
  if not choice.are_joined(@layout, request.from, request.to) { fail :no_route }

  @waiting.push(request)
  queue.reallocate(@layout, @out_of_service, edit @waiting, edit @active)
}

// Asks for one vat to be measured, under a number from the same series as the transfers. It waits
// its turn at that vat, and holds nothing else. To cancel, is_waiting, route and report_ended, it's
// a transfer that hasn't had its opening measurement.
export fn Plant.request_stocktake(edit self, number: Int, vat: Int) fails Refusal {
  // **Acted on.** A stocktake is refused only for one of these reasons. Otherwise it's waiting, or
  // holds its vat.
  claim (fails :number_in_use) == (old self).knows(number)
  claim succeeds == (not (old self).knows(number) and @layout.capacity(vat) is not none)
  claim if fails { identical(self, old self) } else { @has_queued(Request.stocktake(number, vat)) }

  // **In turn.** It joins the back of the queue.
  claim if succeeds {
    queue.is_served_in_turn(old @waiting + [Request.stocktake(number, vat)], @waiting)
  }

  // **Never lost.** No other transfer is disturbed.
  claim @keeps_others(old self, number)

  // **Out of service.** The same valves are out, and each new route avoids them.
  claim @heeds_service(old self)

  // Nothing else changes, so no valve (**Interlock**), pipe (**Rinsed**) or book (**Entered**).
  claim identical(self, Plant { ..old self, waiting: @waiting, active: @active })

  if @has_number(number) { fail :number_in_use }
  if @layout.capacity(vat) is none { fail :not_a_vat }

  @waiting.push(Request.stocktake(number, vat))
  queue.reallocate(@layout, @out_of_service, edit @waiting, edit @active)
}

// Calls a transfer off. It returns true if the opening measurement has been taken, in which case
// the transfer is wound up in the usual way, and still ends with a record. Any valve on or beside
// its route that hasn't obeyed its last order is ordered again, when a transfer needs it or if
// it's left open. Call next_order afterward, since the order to stop a pump comes only from that.
export fn Plant.cancel(edit self, transfer: Int) -> Bool fails Refusal {
  spec was = (old self).under_way(transfer)

  // **Acted on.** Any transfer that isn't over can be canceled. It's dropped at once, unless it has
  // been measured or has a job to stop.
  claim fails == not (old self).knows(transfer)
  claim if succeeds {
    result == (was is some(before) and before.opening is not none)
  }

  claim if was is some(before) and (before.opening is not none or before.job() is not none) {
    @under_way(transfer) is some(after) and after.is_canceled_from(before)
  } else {
    not @knows(transfer)
  }

  claim if fails { identical(self, old self) }

  // **Acted on.** No transfer is left waiting on an earlier order for a valve on or beside this
  // route.
  claim if was is some(before) {
    every id, state in @states {
      if is_beside(@layout, id, before.route) { not state.is_awaited() }
    }
  }

  // **Shut off.** Nor does an earlier order stand in for a new one, if the valve is left open.
  claim if was is some(before) {
    every id, state in @states {
      if is_beside(@layout, id, before.route) { not valves.is_told_to_shut(state.history) }
    }
  }

  // **In turn.** No request overtakes an older one for either of its vats.
  claim queue.is_served_in_turn((old @waiting).filter(each => each.transfer != transfer), @waiting)

  // **Never lost.** A measured transfer keeps its route, and no other transfer is disturbed.
  claim @keeps_on_the_books(old self, transfer) and @keeps_others(old self, transfer)

  // **Interlock.** Only the plant program can say where a valve is.
  claim @has_same_reports(old self)

  // **Interlock.** Those valves that hadn't obeyed need a new order. No valve changes otherwise.
  claim every id, state in @states {
    if was is some(before) and is_beside(@layout, id, before.route) {
      state.is_retried_from((old @states)[id])
    } else {
      identical(state, (old @states)[id])
    }
  }

  // **Rinsed.** What's in the pipes stays as it was.
  claim identical(@residues, old @residues)

  // **Entered.** No book changes.
  claim identical(@books, old @books)

  // **Out of service.** The same valves are out, and each new route avoids them.
  claim @heeds_service(old self)

  if @is_waiting(transfer) {
    @waiting.retain(request => request.transfer != transfer)
    queue.reallocate(@layout, @out_of_service, edit @waiting, edit @active)
    return false
  }

  at = @find(transfer) else fail :no_such_transfer
  is_on_the_books = @active[at].opening is not none

  // These orders will be sent again, so a transfer that ends here leaves none standing.
  @active[at].retry_orders(edit @states)
  @active[at].cancel()
  if @active[at].stage is :over {
    end_transfer(at, @layout, @out_of_service, edit @states, edit @waiting, edit @active)
  }

  is_on_the_books
}

// Returns the next thing for the plant to do, if any. Call it until there's none after each
// request, request_stocktake, cancel, report_valve, report_measurement, report_stocktake,
// report_ended, take_out_of_service or put_back_in_service, since any of those can make an order.
// An order is worked out from the calls so far, so carry it out at once, and don't queue it.
export fn Plant.next_order(edit self) -> Order? {
  // **As requested.** A job starts or stops just when that's ordered, and the order describes the
  // job of a transfer that has a route. That transfer is the one that `started` returns below.
  claim every at, before in old @active { @active[at].has_been_told(result, before) }
  claim if result is some(:start(task) | :stop(task)) { @under_way(task.transfer) is not none }
  claim if result is some(:start(task)) {
    @started(result, task.job) is some(transfer) and transfer.gave(task)
  }

  // **As requested.** A pump starts only if an opening measurement showed enough to send and room
  // for it, and never after a cancel or a fault.
  claim if @started(result, :pump) is some(transfer) { may_pump(@layout, transfer) }

  // **Interlock.** A pump starts only after its whole route is confirmed open, and every side
  // branch confirmed shut.
  claim if @started(result, :pump) is some(transfer) {
    is_lined_up(@layout, @states, transfer.route)
  }

  // **Interlock.** Only the plant program can say where a valve is. A valve's history gains just
  // the order that's returned for it.
  claim @has_same_reports(old self) and have_noted(@states, old @states, result)

  // **On the books.** A valve is opened only on the route of a transfer that has been measured, and
  // only while that route's side branches are confirmed shut.
  claim if result is some(:open_valve(valve)) {
    any transfer in @active { may_open(@states, transfer, valve) }
  }

  // **On the books.** A measurement is ordered only when nothing can get in or out of either vat.
  claim if result is some(:start(task))
      and task.job is :opening_measurement | :closing_measurement | :stocktake {
    are_shut_in(@layout, @states, task.from, task.to)
  }

  // **On the books.** A closing measurement also needs its route confirmed shut, and each other
  // side branch to have been ordered shut.
  claim if @started(result, :closing_measurement) is some(transfer) {
    is_shut_for_closing(@states, transfer.route)
  }

  // **On the books.** A rinse starts only with every valve confirmed shut, so that no vat is open
  // to it.
  claim if @started(result, :rinse) is some(transfer) {
    not transfer.route.valves.is_empty() and is_open_only_at(@layout, @states, transfer.route, [])
  }

  // **On the books.** A drain starts only with the way to the receiving vat confirmed open, and all
  // else confirmed shut.
  claim if @started(result, :drain) is some(transfer) {
    not transfer.route.valves.is_empty()
      and is_open_only_at(@layout, @states, transfer.route, transfer.route.valves[1..])
  }

  // **Rinsed.** Liquid is let only into pipes that need no rinse for it, and they're then noted as
  // opened to it. No other order changes what's in a pipe, and none spares any liquid a rinse.
  claim every transfer in @active {
    if @lets_in(result, transfer) { @has_opened_fit_pipes(old self, transfer) }
  }

  claim identical(@residues, old @residues)
    or any transfer in @active { @lets_in(result, transfer) }
  claim @residues.are_no_cleaner_than(old @residues)

  // **Rinsed.** A pump starts only if nothing but its own liquid has got into its pipes since then.
  claim if @started(result, :pump) is some(transfer) {
    (old @residues).are_opened_to(transfer.route.pipes(), transfer.request.liquid)
  }

  // **Watched.** A job that has to stop is stopped before anything else is ordered.
  claim if (old @active).any(transfer => transfer.activity is :to_stop(_)) {
    result is some(:stop(_))
  }

  // **Watched.** A valve that a job needs open isn't ordered shut until that job has stopped.
  claim if result is some(:shut_valve(valve)) {
    every transfer in @active { transfer.job() is none or not needs_open(transfer, valve) }
  }

  // **Shut off.** There's no order only if each valve that's reported open or unknown has been
  // ordered shut since it strayed, and since any cancel beside it. That goes for a valve away from
  // the routes, and for one on or beside a route unless its transfer needs it open.
  claim if result is none {
    (every id, state in @states { not (@is_unattended(id) and is_left_open(state)) })
      and every transfer in @active { leaves_open_only_what_it_needs(@layout, @states, transfer) }
  }

  // **Shut off.** A leaking side branch isn't left with an open way along a route, once any job
  // there has stopped.
  claim if result is none {
    every transfer in @active { is_shut_for_any_leak(@layout, @states, transfer) }
  }

  // **Shut off.** A valve away from the routes is ordered shut only if it was left open, and no
  // transfer will wait on that order.
  claim if result is some(:shut_valve(valve)) and @is_unattended(valve) {
    (old @states).get(valve) is some(before)
      and is_left_open(before)
      and not @states[valve].is_awaited()
  }

  // **Acted on.** There's no order only if each transfer is waiting for the plant to answer one. A
  // closing measurement waits only for a valve of the route, or of one of its vats.
  claim if result is none {
    every transfer in @active {
      transfer.awaits_answer(@states) and waits_to_close_only_as_needed(@layout, @states, transfer)
    }
  }

  // **Stocktakes.** A stocktake's only job is to measure its vat, and no transfer has that job.
  claim if result is some(:start(task) | :stop(task)) {
    (task.job is :stocktake) == (task.from == task.to)
  }

  // **Never lost.** Every transfer keeps its route, or its place in the queue.
  claim @keeps_all(old self)

  // **In order.** No stage is skipped. Only the order that lets the liquid in moves a transfer on.
  claim every at, before in old @active {
    if @lets_in(result, before) {
      @active[at].stage is :pumping
    } else {
      @active[at].stage.progress() == before.stage.progress()
    }
  }

  // **First fault.** Giving orders changes no transfer's outcome, and doesn't count as measuring.
  claim every at, before in old @active {
    @active[at].outcome == before.outcome and @active[at].opening == before.opening
  }

  // **Entered.** No book changes.
  claim identical(@books, old @books)

  // **Out of service.** The same valves are out, and each new route avoids them.
  claim @heeds_service(old self)

  proof unfold Plant.next_order_of
  if @active.find_where(transfer => transfer.activity is :to_stop(_)) is some(at) {
    return @next_order_of(at)
  }

  if @shut_off_stray() is some(valve) { return :shut_valve(valve) }

  for at in 0..@active.size {
    invariant identical(self, old self)
    invariant every done in 0..at {
      @active[done].awaits_answer(@states)
        and @active[done].has_shut_leaks(@states)
        and is_shut_for_any_leak(@layout, @states, @active[done])
    }

    if @next_order_of(at) is some(order) { return order }
  }

  none
}

// Reports where a valve is. Call it for every change, and in answer to every order for the valve.
export fn Plant.report_valve(edit self, valve: Int, position: Position) fails Refusal {
  claim fails == not 0 <= valve < @states.size
  claim if fails { identical(self, old self) } else { @states[valve].reported == position }
  claim @states.size == old @states.size

  // **Interlock.** This valve's history gains the report, and no other valve changes.
  claim every id, state in @states {
    before = (old @states)[id]
    if id == valve { state.follows(before, :report(position)) } else { identical(state, before) }
  }

  // **Never lost.** Every transfer keeps its route, or its place in the queue.
  claim @keeps_all(old self)

  // **Watched.** A valve that strays marks each job beside it to be stopped, and is the outcome of
  // each measured transfer there that had met no other. Any other transfer is left as it was.
  claim @active.size == old @active.size
  claim every at, before in old @active {
    if (old self).is_stray(valve, position) and is_beside(@layout, valve, before.route) {
      @active[at].is_faulted_from(before, valve)
    } else {
      @active[at] == before
    }
  }

  // **First fault.** Whatever else has happened, a transfer's outcome names a valve exactly when
  // one has strayed on or beside its route since its opening measurement.
  claim every at, before in old @active {
    is_exposed = before.opening is not none
      and (old self).is_stray(valve, position)
      and is_beside(@layout, valve, before.route)

    (@active[at].outcome is :valve_fault(_)) == (is_exposed or before.outcome is :valve_fault(_))
  }

  // **In order.** A report never has a transfer skip its drain once the sending vat may have let
  // spirit out, whether its valve was ordered open or has just strayed while the route was proved.
  claim every at, before in old @active {
    has_leaked = (old self).is_stray(valve, position) and @is_outlet(valve, before)
    if before.stage is :pumping | :draining | :sealing
        or (before.stage is :proving and has_leaked) {
      @active[at].stage is :pumping | :draining | :sealing
    }
  }

  // **Acted on.** No transfer is left waiting on an order that came before the valve strayed.
  claim if (old self).is_stray(valve, position) { not @states[valve].is_awaited() }

  // **Shut off.** No report makes a transfer wait on an order that none was waiting on.
  claim if succeeds and @states[valve].is_awaited() { (old @states)[valve].is_awaited() }

  // **Rinsed.** A valve that strays leaves the pipes around it needing a rinse.
  claim if (old self).is_stray(valve, position) {
    @has_suspected_pipes(old self, valve)
  } else {
    identical(@residues, old @residues)
  }

  // **Suspected.** A valve that strays becomes the suspect of each vat that it touches, unless that
  // has one already. No book changes otherwise.
  claim if (old self).is_stray(valve, position) {
    @books.have_suspected(old @books, valve, @layout.valves[valve])
  } else {
    identical(@books, old @books)
  }

  // **Out of service.** The same valves are out, and each new route avoids them.
  claim @heeds_service(old self)

  if not 0 <= valve < @states.size { fail :no_such_valve }
  if @states[valve].would_stray(position) {
    // Anything may have got through.
    ends = @layout.valves[valve]
    @residues.set([ends.a, ends.b], :unknown)
    @books.note_stray(valve, ends)
    note_stray_in(edit @active, valve, edit @residues)
    @strays.add(valve)
  }

  if position is :shut { @strays.swap_remove(valve) }
  @states[valve].report(position)
}

// Answers an order to measure. If that ends the transfer, it returns the record, just this once. If
// a valve has moved since the order, the measurement is thrown away, and ordered again.
export fn Plant.report_measurement(
  edit self,
  transfer: Int,
  job: Job,
  measurement: Measurement,
) -> Record? fails Refusal {
  spec was = (old self).under_way(transfer)

  // **Acted on.** A measurement that was ordered is accepted if it's in range, and counts unless
  // the job was being stopped.
  claim succeeds
    == (was is some(before)
      and before.job() == job
      and job is :opening_measurement | :closing_measurement
      and 0 <= measurement.from <= max_liters
      and 0 <= measurement.to <= max_liters)

  claim if succeeds and was is some(before) {
    match before.activity {
      :running(:closing_measurement) => result is not none
      :running(_) => result is not none or @has_measured(before, measurement)
      else => result is none and @has_ended_job_of(before)
    }
  }

  // **Balanced.** What was sent equals what was received plus the difference, and all three come
  // from the transfer's two measurements.
  claim if succeeds and result is some(record) {
    record.is_balanced() and record.closing == measurement and any ended in old @active {
      ended.request.transfer == transfer
        and record.request == ended.request
        and record.opening == (ended.opening else measurement)
    }
  }

  // **First fault.** The record has the outcome that the transfer had. An opening measurement ends
  // a transfer only if there's too little to send, or too little room.
  claim if succeeds and was is some(before) and before.activity is :running(_) {
    outcome = if before.opening is none {
      outcome_of_opening(@layout, before.request, measurement)
    } else {
      before.outcome
    }

    if before.opening is none and outcome is :pumped {
      result is none and @under_way(transfer)?.outcome == outcome
    } else {
      result?.outcome == outcome
    }
  }

  // **Interlock.** Only the plant program can say where a valve is.
  claim @has_same_reports(old self)

  // **Interlock.** After the opening measurement, a side branch needs a new order and then a new
  // report. No valve changes otherwise, except that nothing waits on an ended transfer's orders.
  claim if succeeds and result is none and was is some(before) and before.activity is :running(_) {
    @has_doubted_branches(old self, before.route)
  } else if succeeds and was is some(before) and (result is not none or is_called_off(before)) {
    @has_left_orders_standing(old self, transfer)
  } else {
    identical(@states, old @states)
  }

  // **Rinsed.** A liquid takes the place of the one before it only when a record shows that some
  // left one vat and some reached the other.
  claim if succeeds and result is some(record) and record.sent > 0 and record.received > 0 {
    was is some(before) and @residues.have_delivered(old @residues, before.route.pipes())
  } else {
    identical(@residues, old @residues)
  }

  // **In turn.** No request overtakes an older one for either of its vats.
  claim queue.is_served_in_turn(old @waiting, @waiting)

  // **Never lost.** A measured transfer keeps its route until it gives its record, and then it's
  // gone. No other transfer is disturbed.
  claim if succeeds and result is not none {
    @under_way(transfer) is none and not @is_waiting(transfer)
  } else {
    @keeps_on_the_books(old self, transfer)
  }

  claim @keeps_others(old self, transfer)
  claim if fails { identical(self, old self) }

  // **Entered.** A measurement that counts leaves each vat's balance at what was measured, by one
  // entry for each. Any other changes no book.
  claim if succeeds and was is some(before) and before.activity is :running(_) {
    balances_match(@books, before.request, measurement)
      and @books.have_measured(old @books, before.request, job, measurement)
  } else {
    identical(@books, old @books)
  }

  // **Entered.** A closing measurement's entries agree with the record.
  claim if succeeds and job is :closing_measurement and result is some(record) {
    last_entries_match(@books, record)
  }

  // **Out of service.** The same valves are out, and each new route avoids them.
  claim @heeds_service(old self)

  at = @find(transfer) else fail :no_such_transfer
  if @active[at].job() != job or not job.measures_both_vats() { fail :not_ordered }
  if not measurement.is_in_range() { fail :bad_amount }

  prove was == @active[at]
  if not @active[at].is_measuring() {
    @end_job(at)
    return none
  }

  @books.note_measurement(@active[at].request, job, measurement)
  record = @active[at].measure(measurement, edit @states) else return none
  prove if job is :closing_measurement { last_entries_match(@books, record) }
  if record.shows_delivery() { @residues.note_delivery(@active[at].route.pipes()) }
  end_transfer(at, @layout, @out_of_service, edit @states, edit @waiting, edit @active)
  record
}

// Answers an order to take stock, with the liters in the vat. That makes the entry, and ends the
// stocktake. If the job was to be stopped, the answer is thrown away.
export fn Plant.report_stocktake(edit self, number: Int, liters: Int) fails Refusal {
  spec was = (old self).under_way(number)

  // **Acted on.** An answer that was ordered is accepted if it's in range.
  claim succeeds
    == (was is some(before) and before.job() == :stocktake and 0 <= liters <= max_liters)
  claim if fails { identical(self, old self) }

  // **Entered.** Unless the job was being stopped, the answer becomes the vat's balance, by one
  // entry, and the stocktake is over. Otherwise no book changes.
  claim if succeeds and was is some(before) {
    if before.activity is :running(_) {
      @books.have_checked(old @books, before.request.from, liters, number) and not @knows(number)
    } else {
      identical(@books, old @books) and @has_ended_job_of(before)
    }
  }

  // **In turn.** No request overtakes an older one for either of its vats.
  claim queue.is_served_in_turn(old @waiting, @waiting)

  // **Never lost.** No other transfer is disturbed.
  claim @keeps_others(old self, number)

  // **Interlock.** Only the plant program can say where a valve is.
  claim @has_same_reports(old self)

  // **Shut off.** Nothing waits on an ended stocktake's orders. No valve changes otherwise.
  claim if succeeds
      and was is some(before)
      and (before.activity is :running(_) or is_called_off(before)) {
    @has_left_orders_standing(old self, number)
  } else {
    identical(@states, old @states)
  }

  // **Rinsed.** What's in the pipes stays as it was.
  claim identical(@residues, old @residues)

  // **Out of service.** The same valves are out, and each new route avoids them.
  claim @heeds_service(old self)

  at = @find(number) else fail :no_such_transfer
  if @active[at].job() != :stocktake { fail :not_ordered }
  if not 0 <= liters <= max_liters { fail :bad_amount }

  if not @active[at].is_measuring() { return @end_job(at) }

  @books.check(@active[at].request.from, liters, number)
  @active[at].end_stocktake()
  end_transfer(at, @layout, @out_of_service, edit @states, edit @waiting, edit @active)
}

// Reports that a pump has stopped, for whatever reason, that a drain or a rinse is done, or that a
// job was broken off as ordered.
export fn Plant.report_ended(edit self, transfer: Int, job: Job) fails Refusal {
  spec was = (old self).under_way(transfer)

  // **Acted on.** The report is accepted if that job was ordered and not yet answered, unless a
  // measurement is due in its place. The transfer then moves on.
  claim succeeds
    == (was is some(before)
      and before.job() == job
      and before.activity is not :running(:opening_measurement | :closing_measurement | :stocktake))

  claim if succeeds and was is some(before) { @has_ended_job_of(before) }
  claim if fails { identical(self, old self) }

  // **In turn.** No request overtakes an older one for either of its vats.
  claim queue.is_served_in_turn(old @waiting, @waiting)

  // **Never lost.** A measured transfer keeps its route, and no other transfer is disturbed.
  claim @keeps_on_the_books(old self, transfer) and @keeps_others(old self, transfer)

  // **Interlock.** Only the plant program can say where a valve is.
  claim @has_same_reports(old self)

  // **Shut off.** Nothing waits on an ended transfer's orders. No valve changes otherwise.
  claim if succeeds and was is some(before) and is_called_off(before) {
    @has_left_orders_standing(old self, transfer)
  } else {
    identical(@states, old @states)
  }

  // **Rinsed.** Only a rinse that ran to its end makes pipes clean, and only those of its route.
  claim if succeeds and job is :rinse and was is some(before) {
    left = if before.activity is :running(_) { Residue.clean } else { :unknown }
    @residues.follow(old @residues, before.route.pipes(), left)
  } else {
    identical(@residues, old @residues)
  }

  // **Entered.** No book changes.
  claim identical(@books, old @books)

  // **Out of service.** The same valves are out, and each new route avoids them.
  claim @heeds_service(old self)

  at = @find(transfer) else fail :no_such_transfer
  if @active[at].job() != job or @active[at].is_measuring() { fail :not_ordered }

  @end_job(at)
}

// Keeps new routes from going through a valve, and off the pipes and pumps that it touches if their
// requests have another way. Held routes are kept, and a request that's left with no such way may
// get a route at once. The valve still has to be confirmed shut for a pump, a drain or a rinse
// beside it.
export fn Plant.take_out_of_service(edit self, valve: Int) fails Refusal {
  // **Out of service.** Any valve that exists can be taken out, which changes nothing if it was out
  // already. Each new route avoids those that are out.
  claim (fails :no_such_valve) == not 0 <= valve < @states.size
  claim if 0 <= valve < @states.size {
    succeeds and @has_set_service(old self, valve, is_out: true)
  }

  claim (0 <= valve < @states.size and not (old @out_of_service).has(valve))
    or identical(self, old self)
  claim @has_routed_around_out_of_service(old self)

  // **In turn.** No request overtakes an older one for either of its vats.
  claim queue.is_served_in_turn(old @waiting, @waiting)

  // **Never lost.** No transfer is disturbed, whatever its number, though one that was waiting may
  // be given a route.
  claim every number: Int { @keeps_others(old self, number) }

  // Nothing else changes, so no valve (**Interlock**), pipe (**Rinsed**) or book (**Entered**).
  claim identical(self, Plant {
    ..old self,
    out_of_service: @out_of_service,
    waiting: @waiting,
    active: @active,
  })

  if not 0 <= valve < @states.size { fail :no_such_valve }
  if @out_of_service.add(valve) {
    queue.reallocate(@layout, @out_of_service, edit @waiting, edit @active)
  }
}

// Lets routes go through a valve again, and gives one to each request that can now start.
export fn Plant.put_back_in_service(edit self, valve: Int) fails Refusal {
  // **Out of service.** Any valve that exists can be put back, which changes nothing unless it was
  // out. Each new route avoids those that are still out.
  claim (fails :no_such_valve) == not 0 <= valve < @states.size
  claim if 0 <= valve < @states.size {
    succeeds and @has_set_service(old self, valve, is_out: false)
  }

  claim (0 <= valve < @states.size and (old @out_of_service).has(valve))
    or identical(self, old self)
  claim @has_routed_around_out_of_service(old self)

  // **In turn.** No request overtakes an older one for either of its vats.
  claim queue.is_served_in_turn(old @waiting, @waiting)

  // **Never lost.** No transfer is disturbed, whatever its number, though one that was waiting may
  // be given a route.
  claim every number: Int { @keeps_others(old self, number) }

  // Nothing else changes, so no valve (**Interlock**), pipe (**Rinsed**) or book (**Entered**).
  claim identical(self, Plant {
    ..old self,
    out_of_service: @out_of_service,
    waiting: @waiting,
    active: @active,
  })

  if not 0 <= valve < @states.size { fail :no_such_valve }
  if @out_of_service.swap_remove(valve) {
    queue.reallocate(@layout, @out_of_service, edit @waiting, edit @active)
  }
}

// Whether the valve has been taken out of service, and not put back.
export fn Plant.is_out_of_service(self, valve: Int) -> Bool fails Refusal {
  claim if 0 <= valve < @states.size {
    succeeds and result == @out_of_service.has(valve)
  } else {
    fails :no_such_valve
  }

  if not 0 <= valve < @states.size { fail :no_such_valve }
  @out_of_service.has(valve)
}

// Whether the transfer has been requested, and has no route yet.
export fn Plant.is_waiting(self, transfer: Int) -> Bool {
  claim result == (@knows(transfer) and @under_way(transfer) is none)

  @waiting.any(request => request.transfer == transfer)
}

// Returns the places that a transfer holds, in the order of flow. There are none while it waits, or
// once it's over.
export fn Plant.route(self, transfer: Int) -> List<Size> {
  claim if @under_way(transfer) is some(holder) {
    result == holder.route.places
  } else {
    result.is_empty()
  }

  at = @find(transfer) else return []
  @active[at].route.places
}

// Returns what a vat's book shows now, whether or not its entries have been fetched.
export fn Plant.book(self, vat: Int) -> Book fails Refusal {
  claim if @layout.capacity(vat) is none {
    fails :not_a_vat
  } else {
    succeeds and result == @books.by_place[vat]
  }

  if @layout.capacity(vat) is none { fail :not_a_vat }
  @books.by_place[vat]
}

// Returns the oldest entry that hasn't been fetched, of any vat. Entries are kept until they are.
export fn Plant.next_entry(edit self) -> Entry? {
  // **Fetched once.** Each call returns the next entry that was made, until there are no more.
  claim result == @books.made.get(old @books.fetched.size)
  claim @books.fetched
    == if result is some(entry) { old @books.fetched + [entry] } else { old @books.fetched }

  claim @books.made == old @books.made and @books.by_place == old @books.by_place

  // Nothing but the books changes.
  claim identical(self, Plant { ..old self, books: @books })

  @books.fetch()
}

// Starts a vat's book, while its balance is unknown, with the balance that it had before a restart.
export fn Plant.bring_forward(edit self, vat: Int, balance: Int) fails Refusal {
  // **Declared.** A balance in range is accepted, for a vat that's idle and has none.
  claim succeeds
    == ((old self).is_idle_vat(vat)
      and (old @books).by_place[vat].balance is none
      and 0 <= balance <= max_liters)

  claim if succeeds {
    @books.have_gained(old @books, [Entry { vat, kind: :first, change: balance, balance }])
  } else {
    identical(self, old self)
  }

  // **Suspected.** Only a measurement clears a suspect.
  claim @has_same_suspects(old self)

  // Nothing but the books changes.
  claim identical(self, Plant { ..old self, books: @books })

  if @idle_book(vat).balance is not none { fail :balance_known }
  if not 0 <= balance <= max_liters { fail :bad_amount }
  @books.bring_forward(vat, balance)
}

// Declares liters that went into a vat some other way than by a transfer, such as from the still.
// If they went out, such as into casks, `change` is negative.
export fn Plant.declare(edit self, vat: Int, change: Int) fails Refusal {
  // **Declared.** A change is accepted for a vat that's idle, if it keeps a known balance in range.
  claim succeeds
    == ((old self).is_idle_vat(vat)
      and change != 0
      and (old @books).by_place[vat].balance is some(was)
      and 0 <= was + change <= max_liters)

  claim if succeeds {
    @books.by_place[vat].balance is some(balance)
      and (old @books).by_place[vat].balance == balance - change
      and @books.have_gained(old @books, [Entry { vat, kind: :declared, change, balance }])
  } else {
    identical(self, old self)
  }

  // **Suspected.** Only a measurement clears a suspect.
  claim @has_same_suspects(old self)

  // Nothing but the books changes.
  claim identical(self, Plant { ..old self, books: @books })

  balance = @idle_book(vat).balance else fail :balance_unknown
  if change == 0 or not -balance <= change <= max_liters - balance { fail :bad_amount }
  @books.declare(vat, change)
}

// Returns the book of a vat that no transfer or stocktake holds.
fn Plant.idle_book(self, vat: Int) -> Book fails Refusal {
  book = @book(vat)
  if @active.any(transfer => transfer.route.places.has(vat)) { fail :vat_held }
  book
}

fn Plant.has_number(self, number: Int) -> Bool { @is_waiting(number) or @find(number) is not none }

fn Plant.find(self, transfer: Int) -> Size? {
  try @active.find_where(each => each.request.transfer == transfer)
}

// Orders a valve shut if it needs that and has no transfer beside it, and returns which that was.
fn Plant.shut_off_stray(edit self) -> Size? {
  claim if result is some(valve) {
    valve < @states.size
      and @is_unattended(valve)
      and is_left_open((old @states)[valve])
      and not @states[valve].is_awaited()
      and have_noted(@states, old @states, :shut_valve(valve))
  } else {
    identical(self, old self)
      and every id, state in @states { not (@is_unattended(id) and is_left_open(state)) }
  }

  for valve in @strays {
    if @states[valve].is_outstanding() { continue }
    if @active.any(transfer => transfer.route.depends_on(valve)) { continue }
    @states[valve].shut_off()
    return valve
  }

  none
}

fn Plant.next_order_of(edit self, at: Size) -> Order? {
  proved require at < @active.size
  claim if result is none {
    identical(self, old self)
      and @active[at].awaits_answer(@states)
      and @active[at].has_shut_leaks(@states)
      and is_shut_for_any_leak(@layout, @states, @active[at])
  }

  claim if result is some(:start(task) | :stop(task)) {
    (task.job is :stocktake) == (task.from == task.to)
  }

  claim if result is some(:shut_valve(valve)) { not @is_unattended(valve) }
  claim if result is some(:shut_valve(valve)) {
    every transfer in @active { transfer.job() is none or not needs_open(transfer, valve) }
  }

  claim if result is some(:open_valve(valve)) {
    @active[at].route.valves.has(valve)
      and @active[at].opening is not none
      and every id in @active[at].route.branches { is_known(@states[id], :shut) }
  }

  claim every i, transfer in @active {
    @lets_in(result, transfer) == (i == at and transfer.is_let_in_by(result))
  }

  proof route.leaves_once(@layout, @active[at].route)
  prove every i, other in @active {
    if i != at {
      (every id in other.route.valves {
        not @active[at].route.valves.has(id) and not @active[at].route.branches.has(id)
      }) and every id in other.route.branches { not @active[at].route.valves.has(id) }
    }
  } by {
    if i != at {
      route.share_only_branches(@layout, @active[at].route, other.route)
    }
  }

  order = @active[at].next_order(edit @states, edit @residues)
  prove if order is some(:shut_valve(valve)) and @active[at].job() is not none {
    not needs_open(@active[at], valve)
  }

  order
}

fn Plant.end_job(edit self, at: Size) {
  proved require at < @active.size, @active[at].job() is not none, not @active[at].is_measuring()
  claim @has_ended_job_of((old @active)[at])
  claim queue.is_served_in_turn(old @waiting, @waiting)
  claim @keeps_others(old self, (old @active)[at].request.transfer)
  claim @heeds_service(old self)
  claim if is_called_off((old @active)[at]) {
    @has_left_orders_standing(old self, (old @active)[at].request.transfer)
  } else {
    identical(@states, old @states)
  }

  does_next_need_rinse = @active[at].stage is :draining and @would_taint_next(@active[at])
  @active[at].end_job(edit @residues, does_next_need_rinse)
  if @active[at].stage is :over {
    end_transfer(at, @layout, @out_of_service, edit @states, edit @waiting, edit @active)
  }
}

// Every transfer or stocktake that has had a route ends here. Its unanswered orders stand, but no
// later one waits on them, and its route goes to the requests that can now start. This takes a
// plant's fields, since a Plant may never be passed on with a transfer that's over.
fn end_transfer(
  at: Size,
  layout: Layout,
  out_of_service: Set<Size>,
  edit states: [ValveState],
  edit waiting: List<Request>,
  edit active: List<Transfer>,
) {
  proved require at < active.size, active[at].stage is :over, states.size == layout.valves.size
  proved require every request in waiting { queue.is_well_formed(layout, request) }
  proved require every transfer in active { queue.is_routed(layout, transfer) }
  proved require queue.are_apart(active), queue.are_numbered_apart(waiting, active)
  claim every id, state in states {
    before = (old states)[id]
    is_left = is_only_beside(layout, id, old active, (old active)[at].request.transfer)
    if is_left { state.is_left_standing_from(before) } else { identical(state, before) }
  }

  prove every id in 0..states.size {
    (active[at].route.depends_on(id) and not active[at].shares(id, active))
      == is_only_beside(layout, id, active, active[at].request.transfer)
  }

  active[at].leave_orders_standing(active, edit states)
  queue.reallocate(layout, out_of_service, edit waiting, edit active)
}

// Whether a request that would start if this transfer ended now would need one of its pipes rinsed.
// If this one turns out to have delivered nothing, the next may still need a rinse of its own.
fn Plant.would_taint_next(self, ending: Transfer) -> Bool {
  proved require ending.has_pipes_in(@residues)

  var expected = copy @residues
  expected.note_delivery(ending.route.pipes())
  others = @active.filter(each => each.request.transfer != ending.request.transfer)
  queue.plan(@layout, @out_of_service, @waiting, queue.free_places(@layout, others)).any(next => {
    shared = next.route.pipes().filter(pipe => ending.route.places.has(pipe))
    expected.would_taint(shared, next.request.liquid)
  })
}
