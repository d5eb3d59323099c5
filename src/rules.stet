// The terms that the claims in pipework.stet use. None of this is built.

part of pipework

// Returns the transfer with this number, if it has a route.
spec fn Plant.under_way(self, number: Int) -> Transfer? {
  @active.first_where(transfer => transfer.request.transfer == number)
}

spec fn Plant.knows(self, number: Int) -> Bool {
  @under_way(number) is not none or any request in @waiting { request.transfer == number }
}

// Says that the layout has a way between the request's vats, through one pump.
spec fn can_be_routed(layout: Layout, request: Request) -> Bool {
  any way: route.Way { way.leads(layout, request.from, request.to) }
}

// Says that the transfer was canceled before it was measured, so that it ends with its job.
spec fn is_called_off(transfer: Transfer) -> Bool {
  transfer.opening is none and transfer.outcome is :canceled
}

// Says that the transfer is done with the job that it had, and is at the stage that comes next. If
// it was canceled before it was measured, it's gone.
spec fn Plant.has_ended_job_of(self, before: Transfer) -> Bool {
  number = before.request.transfer
  if is_called_off(before) { return not @knows(number) }
  after = @under_way(number) else return false
  after.follows(before)
    and after.opening == before.opening
    and after.outcome == before.outcome
    and after.activity is :setting_valves
    and match before.activity {
      :running(:pump) | :to_stop(:pump) | :stopping(:pump) => after.stage is :draining
      :running(:drain) => after.stage is :rinsing | :closing
      :running(:rinse) if before.opening is not none => after.stage is :closing
      else => after.stage == before.stage
    }
}

// Says that the transfer has taken this as its opening measurement, and has its route to prove
// next.
spec fn Plant.has_measured(self, before: Transfer, measurement: Measurement) -> Bool {
  @under_way(before.request.transfer) is some(after)
    and after.follows(before)
    and after.opening == measurement
    and after.stage is :proving
    and after.activity is :setting_valves
}

// Says that each transfer with another number is just as it was, except that one which was waiting
// may have been given a route.
spec fn Plant.keeps_others(self, was: Plant, number: Int) -> Bool {
  identical(@layout, was.layout)
    and (every transfer in was.active {
      transfer.request.transfer == number or @active.has(transfer)
    })
    and (every request in was.waiting { request.transfer == number or @has_queued(request) })
    and (every request in @waiting { request.transfer == number or was.waiting.has(request) })
    and every transfer in @active {
      transfer.request.transfer == number
        or was.active.has(transfer)
        or (transfer.is_new() and was.waiting.has(transfer.request))
    }
}

// Says that the request is waiting, or has only just been given a route.
spec fn Plant.has_queued(self, request: Request) -> Bool {
  @waiting.has(request)
    or any transfer in @active { transfer.request == request and transfer.is_new() }
}

// Says that the same requests are waiting, and the same transfers are under way on the same routes.
spec fn Plant.keeps_all(self, was: Plant) -> Bool {
  identical(@layout, was.layout)
    and @waiting == was.waiting
    and @active.size == was.active.size
    and every at, transfer in @active { transfer.follows(was.active[at]) }
}

// Says that the same valves are out of service, and that each new route avoids them.
spec fn Plant.heeds_service(self, was: Plant) -> Bool {
  identical(@out_of_service, was.out_of_service) and @has_routed_around_out_of_service(was)
}

// Says that each route is one that its request may take now, unless its transfer had it already.
spec fn Plant.has_routed_around_out_of_service(self, was: Plant) -> Bool {
  every transfer in @active {
    queue.may_take_its_route(@layout, @out_of_service, transfer) or any before in was.active {
      before.request == transfer.request and before.route == transfer.route
    }
  }
}

// Says that this valve is out of service or in it, as given, and that every other is as it was.
spec fn Plant.has_set_service(self, was: Plant, valve: Int, is_out: Bool) -> Bool {
  every id: Size {
    @out_of_service.has(id) == if id == valve { is_out } else { was.out_of_service.has(id) }
  }
}

// Says that if this transfer had been measured, it still has its route and that measurement.
spec fn Plant.keeps_on_the_books(self, was: Plant, number: Int) -> Bool {
  if was.under_way(number) is some(before) and before.opening is not none {
    @under_way(number) is some(after) and after.follows(before)
  }
}

// Says that the report takes a valve from where it was ordered to be. One that has never been
// reported is taken to have been shut.
spec fn Plant.is_stray(self, valve: Int, position: Position) -> Bool {
  state = @states.get(valve) else return false
  position != state.ordered
    and (state.reported == state.ordered or (state.reported is none and state.ordered is :shut))
}

// Says that the valve is on the route, or touches one of its pipes, its pump or its vats.
spec fn is_beside(layout: Layout, valve: Int, line: Route) -> Bool {
  layout.valves.get(valve) is some(ends) and route.touches_any(ends, line.places)
}

// Says that the valve is on the route of a transfer that has been measured.
spec fn is_in_use(transfers: [Transfer], valve: Int) -> Bool {
  any transfer in transfers {
    transfer.opening is not none and transfer.route.valves.has(valve)
  }
}

// Says that the valve is on or beside no route that's held.
spec fn Plant.is_unattended(self, valve: Int) -> Bool {
  every transfer in @active { not is_beside(@layout, valve, transfer.route) }
}

// Says that if only the closing measurement is left to order, the transfer is waiting for a valve
// that it needs for that.
spec fn waits_to_close_only_as_needed(
  layout: Layout,
  states: [ValveState],
  transfer: Transfer,
) -> Bool {
  if transfer.stage is :closing and transfer.job() is none {
    any id, state in states {
      is_needed_to_close(layout, id, transfer) and state.is_awaited()
    }
  }
}

// Says that the valve is on the transfer's route, or touches one of its vats.
spec fn is_needed_to_close(layout: Layout, valve: Int, transfer: Transfer) -> Bool {
  transfer.route.valves.any(id => id == valve)
    or (layout.valves.get(valve) is some(ends)
      and (ends.touches(transfer.request.from) or ends.touches(transfer.request.to)))
}

// Says that if the transfer has no job and a leaking branch, each valve of its route is confirmed
// shut or has been ordered shut.
spec fn is_shut_for_any_leak(layout: Layout, states: [ValveState], transfer: Transfer) -> Bool {
  if transfer.job() is none and has_leaking_branch(layout, states, transfer.route) {
    every id in transfer.route.valves {
      states.get(id) is some(state) and is_shut_or_told_to(state)
    }
  }
}

// Says that a side branch of the route was last reported open or unknown.
spec fn has_leaking_branch(layout: Layout, states: [ValveState], line: Route) -> Bool {
  any id, state in states {
    is_beside(layout, id, line)
      and not line.valves.has(id)
      and state.reported is some(:open | :unknown)
  }
}

// Says that each valve on or beside the route that's left open is one that the transfer needs open.
spec fn leaves_open_only_what_it_needs(
  layout: Layout,
  states: [ValveState],
  transfer: Transfer,
) -> Bool {
  every id, state in states {
    if is_beside(layout, id, transfer.route) and is_left_open(state) { needs_open(transfer, id) }
  }
}

// Says that the transfer is at a stage that has this valve open. Only pumping has the sending
// vat's.
spec fn needs_open(transfer: Transfer, valve: Int) -> Bool {
  any at, id in transfer.route.valves {
    id == valve
      and (transfer.stage is :pumping or (at > 0 and transfer.stage is :proving | :draining))
  }
}

// Says that the pipes that a stray valve could have let something into need a rinse, and that no
// other has changed. Those are the two that it joins, and all of any measured transfer's beside it.
spec fn Plant.has_suspected_pipes(self, was: Plant, valve: Int) -> Bool {
  identical(@residues.harmless, was.residues.harmless)
    and @residues.by_place.size == was.residues.by_place.size
    and @layout.valves.get(valve) is some(ends)
    and every place, residue in @residues.by_place {
      is_suspect = ends.a == place or ends.b == place or any transfer in was.active {
        transfer.opening is not none
          and is_beside(@layout, valve, transfer.route)
          and transfer.route.pipes().has(place)
      }

      residue == if is_suspect { :unknown } else { was.residues.by_place[place] }
    }
}

// Returns the transfer that the order is for, if it's an order to start this job.
spec fn Plant.started(self, order: Order?, job: Job) -> Transfer? {
  if order is some(:start(task)) and task.job == job { @under_way(task.transfer) } else { none }
}

// Says that nothing has gone wrong, and that the opening measurement showed the requested liters in
// the sending vat, and room for them in the receiving one.
spec fn may_pump(layout: Layout, transfer: Transfer) -> Bool {
  transfer.outcome is :pumped
    and transfer.opening is some(opening)
    and 1 <= transfer.request.liters <= opening.from
    and layout.capacity(transfer.request.to) is some(capacity)
    and opening.to + transfer.request.liters <= capacity
}

// Says that the valve is on the route of this measured transfer, whose branches are confirmed shut.
spec fn may_open(states: [ValveState], transfer: Transfer, valve: Int) -> Bool {
  transfer.route.valves.any(id => id == valve)
    and transfer.opening is not none
    and transfer.route.is_within(states.size)
    and every id in transfer.route.branches { is_known(states[id], :shut) }
}

// Says that the transfer's pipes needed no rinse for its liquid, and are now opened to it, and that
// no other pipe has changed.
spec fn Plant.has_opened_fit_pipes(self, was: Plant, transfer: Transfer) -> Bool {
  was.residues.suit(transfer.route.pipes(), transfer.request.liquid)
    and @residues.follow(was.residues, transfer.route.pipes(), :opened_to(transfer.request.liquid))
}

// Says that the order opens the valve of this transfer's sending vat, which lets its liquid in.
spec fn Plant.lets_in(self, order: Order?, transfer: Transfer) -> Bool {
  order is some(:open_valve(valve)) and @is_outlet(valve, transfer)
}

// Says that the valve is on the transfer's route, and touches its sending vat.
spec fn Plant.is_outlet(self, valve: Int, transfer: Transfer) -> Bool {
  transfer.route.valves.any(id => id == valve)
    and @layout.valves.get(valve) is some(ends)
    and (ends.a == transfer.request.from or ends.b == transfer.request.from)
}

spec fn outcome_of_opening(layout: Layout, request: Request, opening: Measurement) -> Outcome {
  if request.liters > opening.from { return :too_little }
  if layout.capacity(request.to) is some(capacity) and request.liters <= capacity - opening.to {
    :pumped
  } else {
    :no_room
  }
}

// Says that each of the layout's valves that's on the route is open, and each other one that
// touches the route is shut.
spec fn is_lined_up(layout: Layout, states: [ValveState], line: Route) -> Bool {
  is_open_only_at(layout, states, line, line.valves)
}

spec fn is_open_only_at(layout: Layout, states: [ValveState], line: Route, open: [Size]) -> Bool {
  states.size == layout.valves.size and every id, valve in layout.valves {
    if open.has(id) {
      is_known(states[id], :open)
    } else if line.places.has(valve.a) or line.places.has(valve.b) {
      is_known(states[id], :shut)
    }
  }
}

// Says that each valve of these two vats is confirmed shut.
spec fn are_shut_in(layout: Layout, states: [ValveState], from: Int, to: Int) -> Bool {
  states.size == layout.valves.size and every id, valve in layout.valves {
    if valve.touches(from) or valve.touches(to) { is_known(states[id], :shut) }
  }
}

// Says that the route is confirmed shut, and that each side branch is too, or has been ordered
// shut.
spec fn is_shut_for_closing(states: [ValveState], line: Route) -> Bool {
  line.is_within(states.size)
    and (every id in line.valves { is_known(states[id], :shut) })
    and every id in line.branches { is_shut_or_told_to(states[id]) }
}

// Says that each valve of the vat was last ordered shut, and last reported shut.
spec fn is_kept_shut(layout: Layout, states: [ValveState], vat: Int) -> Bool {
  states.size == layout.valves.size and every id, valve in layout.valves {
    if valve.a == vat or valve.b == vat {
      states[id].ordered is :shut and states[id].reported is some(:shut)
    }
  }
}

spec fn is_known(state: ValveState, position: Position) -> Bool {
  state.reported == position
    and state.ordered == position
    and valves.confirms(state.history, position)
}

spec fn is_shut_or_told_to(state: ValveState) -> Bool {
  is_known(state, :shut) or valves.is_told_to_shut(state.history)
}

spec fn Plant.has_same_reports(self, was: Plant) -> Bool {
  @states.size == was.states.size
    and every id, state in @states { state.reported == was.states[id].reported }
}

// Says that each side branch of the route has to be proved afresh, and that no other valve changed.
spec fn Plant.has_doubted_branches(self, was: Plant, line: Route) -> Bool {
  @states.size == was.states.size and every id, state in @states {
    if is_beside(@layout, id, line) and not line.valves.has(id) {
      state.is_doubted_from(was.states[id])
    } else {
      identical(state, was.states[id])
    }
  }
}

// Says that no one is waiting for a valve that only this transfer was beside, and that no other
// valve changed.
spec fn Plant.has_left_orders_standing(self, was: Plant, number: Int) -> Bool {
  @states.size == was.states.size and every id, state in @states {
    is_left = is_only_beside(was.layout, id, was.active, number)
    if is_left {
      state.is_left_standing_from(was.states[id])
    } else {
      identical(state, was.states[id])
    }
  }
}

spec fn is_only_beside(layout: Layout, valve: Int, transfers: [Transfer], number: Int) -> Bool {
  every transfer in transfers {
    is_beside(layout, valve, transfer.route) == (transfer.request.transfer == number)
  }
}

// Says that the place is a vat, and is on no route that's held.
spec fn Plant.is_idle_vat(self, vat: Int) -> Bool {
  @layout.capacity(vat) is not none and every transfer in @active {
    every place in transfer.route.places { place != vat }
  }
}

// Says that the balances of the request's two vats are what this measurement found.
spec fn balances_match(books: Books, request: Request, measurement: Measurement) -> Bool {
  books.by_place.get(request.from)?.balance == measurement.from
    and books.by_place.get(request.to)?.balance == measurement.to
}

// Says that the last two entries give the record's amounts.
spec fn last_entries_match(books: Books, record: Record) -> Bool {
  books.made.get(books.made.size - 2)?.change == -record.sent
    and books.made.get(books.made.size - 1)?.change == record.received
}

spec fn Plant.has_same_suspects(self, was: Plant) -> Bool {
  @books.by_place.size == was.books.by_place.size
    and every place, book in @books.by_place { book.suspect == was.books.by_place[place].suspect }
}
