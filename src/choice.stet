// Chooses which route a request gets. A way is clear if no valve that's out of service touches its
// pipes or its pump. A request may take only a clear way if it has one, even a busy one, and
// otherwise any whose own valves are in service.

import ./layout { Layout }
import ./route { Route, Way, are_in_service }
import ./search { shortest_way }

// Returns the free route with the fewest valves, of those that a request between these vats may
// take. A stocktake names its one vat twice.
pub fn find(
  layout: Layout,
  from: Size,
  to: Size,
  is_free: [Bool],
  out_of_service: Set<Size>,
) -> Route? {
  require is_free.size == layout.places.size
  require layout.capacity(from) is not none, layout.capacity(to) is not none
  claim if result is some(found) {
    found.fits(layout)
      and (if from == to { found.places.size == 1 } else { found.is_pumped(layout) })
      and found.places.first() == from
      and found.places.last() == to
      and may_take(layout, out_of_service, from, to, found.places, found.valves)
      and every place in found.places { is_free[place] }
  } else {
    is_blocked(layout, out_of_service, from, to, place => is_free.get(place) == false)
  }

  if from == to {
    return if is_free[from] { route.only(layout, from) } else { none }
  }

  // The shortest free way is the answer if it's clear, or if there's no clear one to hold out for.
  shortest = try shortest_way(layout, from, to, is_free, out_of_service)
  is_clear = clear_places(layout, out_of_service)
  if shortest.places.all(place => is_clear[place]) or not has_way(layout, from, to, is_clear) {
    return route.along(layout, shortest)
  }

  // There's a clear way, so the request takes the shortest that's also free, or else waits.
  is_free_and_clear = List.filled_by(is_free.size, place => is_free[place] and is_clear[place])
  route.along(layout, try shortest_way(layout, from, to, is_free_and_clear, out_of_service))
}

// Whether two vats are joined through a pump, whatever is free or in service.
pub fn are_joined(layout: Layout, from: Size, to: Size) -> Bool {
  require layout.capacity(from) is not none, layout.capacity(to) is not none, from != to
  claim result == any way: Way { way.leads(layout, from, to) }

  has_way(layout, from, to, is_usable: List.filled(layout.places.size, true))
}

// Whether some way between two vats has only these places, whichever valves it goes through.
fn has_way(layout: Layout, from: Size, to: Size, is_usable: [Bool]) -> Bool {
  require is_usable.size == layout.places.size
  require layout.capacity(from) is not none, layout.capacity(to) is not none, from != to

  shortest_way(layout, from, to, is_usable, out_of_service: Set()) is not none
}

// Returns a flag for each place, which is set unless it's a pipe or a pump with a valve that's out
// of service.
fn clear_places(layout: Layout, out_of_service: Set<Size>) -> List<Bool> {
  claim result.size == layout.places.size
  claim every place, flag in result { flag == is_clear_at(layout, place, out_of_service) }

  List.filled_by(layout.places.size, place => {
    layout.places[place] is :vat(_) or not layout.valves_at[place].any(id => out_of_service.has(id))
  })
}

// Says that this line goes through no valve that's out of service, and that it's clear if any way
// between the two vats is, free or not.
pub spec fn may_take(
  layout: Layout,
  out_of_service: Set<Size>,
  from: Int,
  to: Int,
  places: [Size],
  valves: [Size],
) -> Bool {
  are_in_service(valves, out_of_service)
    and (are_clear(layout, places, out_of_service) or every way: Way {
      not (way.leads(layout, from, to) and are_clear(layout, way.places, out_of_service))
    })
}

// Says that each way that a request between these vats may take has a place that's taken.
pub spec fn is_blocked(
  layout: Layout,
  out_of_service: Set<Size>,
  from: Int,
  to: Int,
  is_taken: fn(Size) -> Bool,
) -> Bool {
  every way: Way {
    if way.leads(layout, from, to)
        and may_take(layout, out_of_service, from, to, way.places, way.valves) {
      any place in way.places { is_taken(place) }
    }
  }
}

spec fn are_clear(layout: Layout, places: [Size], out_of_service: Set<Size>) -> Bool {
  every place in places { is_clear_at(layout, place, out_of_service) }
}

// Says that no valve that's out of service touches the place, unless it's a vat.
spec fn is_clear_at(layout: Layout, place: Int, out_of_service: Set<Size>) -> Bool {
  layout.places.get(place) is some(:vat(_))
    or every id, valve in layout.valves { not (out_of_service.has(id) and valve.touches(place)) }
}
