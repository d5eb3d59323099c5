// Decides which of the waiting requests can start.

import ./choice
import ./layout { Layout }
import ./record { Request }
import ./transfer { Transfer }

pub spec fn is_between_vats(layout: Layout, request: Request) -> Bool {
  request.from != request.to
    and layout.capacity(request.from) is not none
    and layout.capacity(request.to) is not none
}

pub spec fn is_well_formed(layout: Layout, request: Request) -> Bool {
  if request.is_stocktake() {
    layout.capacity(request.from) is not none
  } else {
    is_between_vats(layout, request) and request.liters >= 1
  }
}

// Says that the transfer's route is one of this layout's, and joins the vats that were requested.
// A stocktake's is just its vat.
pub spec fn is_routed(layout: Layout, transfer: Transfer) -> Bool {
  is_well_formed(layout, transfer.request)
    and transfer.route.fits(layout)
    and (if transfer.request.is_stocktake() {
      transfer.route.places.size == 1
    } else {
      transfer.route.is_pumped(layout)
    })
    and transfer.route.places.first() == transfer.request.from
    and transfer.route.places.last() == transfer.request.to
    and layout.capacity(transfer.request.to) == transfer.capacity
}

// Says that the transfer's route is one that its request may take, with these valves out of
// service.
pub spec fn may_take_its_route(
  layout: Layout,
  out_of_service: Set<Size>,
  transfer: Transfer,
) -> Bool {
  (request, line) = (transfer.request, transfer.route)
  choice.may_take(layout, out_of_service, request.from, request.to, line.places, line.valves)
}

pub spec fn are_apart(transfers: [Transfer]) -> Bool {
  every i, one in transfers {
    every j, other in transfers { i == j or one.route.is_apart_from(other.route) }
  }
}

// Says that no two transfers have the same number, whether they're waiting or under way.
pub spec fn are_numbered_apart(waiting: [Request], active: [Transfer]) -> Bool {
  (every i, one in waiting {
    every j, other in waiting { i == j or one.transfer != other.transfer }
  })
    and every i, one in active {
      (every other in waiting { one.request.transfer != other.transfer })
        and every j, other in active { i == j or one.request.transfer != other.request.transfer }
    }
}

// Says that each way that a waiting request may take has a place that a transfer holds, or a vat
// that an older request is waiting for.
pub spec fn are_held_up(
  layout: Layout,
  out_of_service: Set<Size>,
  waiting: [Request],
  active: [Transfer],
) -> Bool {
  every at, request in waiting {
    choice.is_blocked(layout, out_of_service, request.from, request.to, place => {
      is_held(active, place) or any older in 0..at { names(waiting[older], place) }
    })
  }
}

// Says that what's left of a line of requests is in the same order, and that none of them has been
// overtaken by a request for either of its vats.
pub spec fn is_served_in_turn(line: [Request], left: [Request]) -> Bool {
  left == line.filter(request => left.has(request)) and every at, later in line {
    every older in 0..at {
      if left.has(line[older]) and not left.has(later) { not shares_a_vat(line[older], later) }
    }
  }
}

spec fn is_held(transfers: [Transfer], place: Int) -> Bool {
  any transfer in transfers { transfer.route.places.has(place) }
}

spec fn names(request: Request, vat: Int) -> Bool { request.from == vat or request.to == vat }

spec fn shares_a_vat(one: Request, other: Request) -> Bool {
  names(one, other.from) or names(one, other.to)
}

spec fn is_started(transfers: [Transfer], request: Request) -> Bool {
  any transfer in transfers { transfer.request.transfer == request.transfer }
}

// Frees the routes of transfers that are over, and starts the requests that now can.
pub fn reallocate(
  layout: Layout,
  out_of_service: Set<Size>,
  edit waiting: List<Request>,
  edit active: List<Transfer>,
) {
  proved require every request in waiting { is_well_formed(layout, request) }
  proved require every transfer in active { is_routed(layout, transfer) }
  proved require are_apart(active), are_numbered_apart(waiting, active)
  claim are_apart(active) and are_numbered_apart(waiting, active)
  claim are_held_up(layout, out_of_service, waiting, active)
    and is_served_in_turn(old waiting, waiting)
  claim every transfer in old active { transfer.stage is :over or active.has(transfer) }
  claim every transfer in active {
    is_routed(layout, transfer)
      and transfer.stage is not :over
      and ((old active).has(transfer)
        or (transfer.is_new()
          and (old waiting).has(transfer.request)
          and may_take_its_route(layout, out_of_service, transfer)))
  }

  claim every request in waiting { (old waiting).has(request) }
  claim every request in old waiting {
    waiting.has(request)
      or any transfer in active { transfer.request == request and transfer.is_new() }
  }

  active.retain(transfer => transfer.stage is not :over)
  is_free = free_places(layout, active)
  starting = plan(layout, out_of_service, waiting, is_free)
  waiting.retain(request => not starting.any(each => each.request.transfer == request.transfer))

  // A request that's left is still behind each older one that's left.
  prove every at, request in waiting {
    every was_at, same in old waiting {
      every i in 0..was_at {
        if same == request and not is_started(starting, (old waiting)[i]) {
          any older in 0..at { waiting[older] == (old waiting)[i] }
        }
      }
    }
  }

  // So any place that the plan kept from it is held, or is a vat of an older request that's left.
  prove every at, request in waiting {
    every was_at, same in old waiting {
      every place: Size {
        if same == request and is_kept_from(old waiting, was_at, is_free, starting, place) {
          is_held(active + starting, place) or any older in 0..at { names(waiting[older], place) }
        }
      }
    }
  }

  active.append(starting)
}

// Returns a flag for each place, which is set if none of the transfers holds it.
pub fn free_places(layout: Layout, transfers: [Transfer]) -> List<Bool> {
  proved require every transfer in transfers { transfer.route.fits(layout) }
  claim result.size == layout.places.size
  claim every transfer in transfers { is_taken(transfer.route.places, result) }
  claim every place, flag in result { flag or is_held(transfers, place) }

  var is_free = List.filled(layout.places.size, true)
  for transfer in transfers { take_places(transfer.route.places, edit is_free) }

  is_free
}

// Gives a route to each request that can have one, oldest first.
pub fn plan(
  layout: Layout,
  out_of_service: Set<Size>,
  waiting: [Request],
  is_free: [Bool],
) -> List<Transfer> {
  proved require is_free.size == layout.places.size
  proved require every request in waiting { is_well_formed(layout, request) }
  proved require are_numbered_apart(waiting, [])
  claim are_apart(result)
  claim every at in 0..waiting.size {
    has_had_its_turn(layout, out_of_service, waiting, at, is_free, result)
  }

  claim every transfer in result {
    is_fresh(layout, out_of_service, transfer, is_free) and waiting.has(transfer.request)
  }

  var starting = List<Transfer>(), is_left = copy is_free
  for at, request in waiting {
    invariant every transfer in starting { waiting[..at].has(transfer.request) }
    invariant every place, flag in is_left {
      flag or is_kept_from(waiting, at, is_free, starting, place)
    }

    invariant every older in 0..at {
      is_started(starting, waiting[older])
        or is_taken([waiting[older].from, waiting[older].to], is_left)
    }

    invariant every older in 0..at {
      has_had_its_turn(layout, out_of_service, waiting, older, is_free, starting)
    }

    invariant every place, flag in is_left {
      if flag { is_free[place] }
    }

    invariant every transfer in starting {
      is_fresh(layout, out_of_service, transfer, is_free)
        and is_taken(transfer.route.places, is_left)
    }

    if choice.find(layout, request.from, request.to, is_left, out_of_service) is some(found) {
      take_places(found.places, edit is_left)
      starting.push(Transfer(request, found, layout.capacity(request.to) else never))
    } else {
      // It keeps its turn at both vats, since a later request may count on what it moves.
      take_places([request.from, request.to], edit is_left)
    }
  }

  starting
}

// Says that the request at this position either starts, and takes no vat from an older one that
// doesn't, or else has no way left to it.
spec fn has_had_its_turn(
  layout: Layout,
  out_of_service: Set<Size>,
  waiting: [Request],
  at: Int,
  is_free: [Bool],
  starting: [Transfer],
) -> Bool {
  request = waiting.get(at) else return false
  if is_started(starting, request) {
    every older in 0..at {
      is_started(starting, waiting[older]) or not shares_a_vat(waiting[older], request)
    }
  } else {
    choice.is_blocked(layout, out_of_service, request.from, request.to, place => {
      is_kept_from(waiting, at, is_free, starting, place)
    })
  }
}

spec fn is_kept_from(
  waiting: [Request],
  at: Int,
  is_free: [Bool],
  starting: [Transfer],
  place: Int,
) -> Bool {
  is_free.get(place) == false or is_held(starting, place) or any i, older in waiting {
    i < at and names(older, place) and not is_started(starting, older)
  }
}

spec fn is_fresh(
  layout: Layout,
  out_of_service: Set<Size>,
  transfer: Transfer,
  is_free: [Bool],
) -> Bool {
  is_routed(layout, transfer)
    and transfer.is_new()
    and may_take_its_route(layout, out_of_service, transfer)
    and every place in transfer.route.places { is_free.get(place) == true }
}

spec fn is_taken(places: [Size], is_free: [Bool]) -> Bool {
  every place in places { is_free.get(place) == false }
}

fn take_places(places: [Size], edit is_free: [Bool]) {
  proved require every place in places { place < is_free.size }
  claim every place, flag in is_free { flag == ((old is_free)[place] and not places.has(place)) }

  for place in places { is_free[place] = false }
}
