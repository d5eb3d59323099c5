// Finds a way from one vat to another, through a pump. A stocktake's route is just one vat.

import ./layout { Layout, Place, Valve }

pub type Route {
  // In the order of flow, from the sending vat to the receiving one.
  pub readonly places: List<Size>,
  pub readonly valves: List<Size>,        // The valve after each place but the last.
  pub readonly branches: List<Size>,      // Every other valve that touches one of the places.
  pub readonly vat_branches: List<Size>,  // Those of the branches that touch one of its vats.
  pub readonly pump: Size?,               // There's none if the route is just one vat.
}
  claim @places.size == @valves.size + 1
  claim every id in @vat_branches { @branches.has(id) }

// Says that the route is an unbroken line of this layout's valves, and that its branches are
// exactly the other valves that lead off it.
pub spec fn Route.fits(self, layout: Layout) -> Bool {
  is_line(layout, @places, @valves)
    and @is_within(layout.valves.size)
    and every id, valve in layout.valves {
      @branches.has(id) == (touches_any(valve, @places) and not @valves.has(id))
        and @vat_branches.has(id)
          == (@branches.has(id)
            and (valve.touches(@places[0]) or valve.touches(@places[@valves.size])))
    }
}

// Says that the route passes only suction pipes, then its pump, and then delivery pipes. So it has
// no second pump, and no third vat.
pub spec fn Route.is_pumped(self, layout: Layout) -> Bool {
  any at, place in @places { @pump == place and is_pumped_at(layout, @places, at) }
}

spec fn is_pumped_at(layout: Layout, places: [Size], pump_at: Int) -> Bool {
  2 <= pump_at < places.size - 2 and every at, place in places {
    match layout.places.get(place) {
      some(:vat(_)) => at == 0 or at == places.size - 1
      some(:suction_pipe) => 0 < at < pump_at
      some(:pump) => at == pump_at
      some(:delivery_pipe) => pump_at < at < places.size - 1
      none => false
    }
  }
}

// Any line of places and valves that might be a route, whether or not the search would find it.
pub data Way { places: List<Size>, valves: List<Size>, pump_at: Int }

// The only way from a vat to itself is a stocktake's, which is just that vat.
pub spec fn Way.leads(self, layout: Layout, from: Int, to: Int) -> Bool {
  is_line(layout, @places, @valves)
    and (if from == to { @valves.is_empty() } else { is_pumped_at(layout, @places, @pump_at) })
    and @places.first() == from
    and @places.last() == to
}

// Says that none of these valves is out of service.
pub spec fn are_in_service(valves: [Size], out_of_service: Set<Size>) -> Bool {
  every id in valves { not out_of_service.has(id) }
}

// Says that no valve that's out of service touches the place, unless it's a vat.
spec fn is_clear_at(layout: Layout, place: Int, out_of_service: Set<Size>) -> Bool {
  layout.places.get(place) is some(:vat(_))
    or every id, valve in layout.valves { not (out_of_service.has(id) and valve.touches(place)) }
}

spec fn are_clear(layout: Layout, places: [Size], out_of_service: Set<Size>) -> Bool {
  every place in places { is_clear_at(layout, place, out_of_service) }
}

// Says that these places are clear, or else that no way between the two vats is, free or not.
pub spec fn keeps_clear(
  layout: Layout,
  from: Int,
  to: Int,
  places: [Size],
  out_of_service: Set<Size>,
) -> Bool {
  are_clear(layout, places, out_of_service) or every way: Way {
    not (way.leads(layout, from, to) and are_clear(layout, way.places, out_of_service))
  }
}

// Says that each way from one vat to the other has a valve that's out of service, or a place that
// isn't free.
spec fn is_blocked(
  layout: Layout,
  from: Int,
  to: Int,
  is_free: [Bool],
  out_of_service: Set<Size>,
) -> Bool {
  every way: Way {
    if way.leads(layout, from, to) and are_in_service(way.valves, out_of_service) {
      any place in way.places { is_free.get(place) == false }
    }
  }
}

// Returns the places between the two vats, including the pump.
pub fn Route.pipes(self) -> [Size] {
  claim if @valves.is_empty() {
    result.is_empty()
  } else {
    [@places[0]] + result + [@places[@places.size - 1]] == @places
  }

  claim every pipe in result { @places.has(pipe) }

  @places[1..max(@places.size - 1, 1)]
}

// Whether the valve is on the route, or is one of its branches.
pub fn Route.depends_on(self, valve: Size) -> Bool { @valves.has(valve) or @branches.has(valve) }

pub spec fn Route.is_within(self, valve_count: Int) -> Bool {
  (every id in @valves { id < valve_count }) and every id in @branches { id < valve_count }
}

pub spec fn Route.is_apart_from(self, other: Route) -> Bool {
  every place in @places { not other.places.has(place) }
}

// Routes that share no place have no valve in common, except as a branch of both.
pub proof fn share_only_branches(layout: Layout, one: Route, other: Route) {
  require one.fits(layout), other.fits(layout), one.is_apart_from(other)
  claim every id in one.valves { not other.valves.has(id) and not other.branches.has(id) }
  claim every id in other.valves { not one.branches.has(id) }
}

// Only a route's first valve touches its sending vat.
pub proof fn leaves_once(layout: Layout, route: Route) {
  require route.fits(layout)
  require route.valves.is_empty()
    or (route.is_pumped(layout) and route.places.first() != route.places.last())
  claim every at, id in route.valves { layout.valves[id].touches(route.places[0]) == (at == 0) }
}

spec fn is_line(layout: Layout, places: [Size], valves: [Size]) -> Bool {
  places.size == valves.size + 1
    and (every place in places { place < layout.places.size })
    and every i, id in valves {
      id < layout.valves.size and joins(layout.valves[id], places[i], places[i + 1])
    }
}

spec fn joins(valve: Valve, x: Int, y: Int) -> Bool {
  (valve.a == x and valve.b == y) or (valve.a == y and valve.b == x)
}

pub spec fn touches_any(valve: Valve, places: [Size]) -> Bool {
  places.has(valve.a) or places.has(valve.b)
}

table can_flow(from: Place, to: Place) -> Bool {
  :vat(_)        | :suction_pipe             => true
  :suction_pipe  | :suction_pipe or :pump    => true
  :pump          | :delivery_pipe            => true
  :delivery_pipe | :delivery_pipe or :vat(_) => true
  _              | _                         => false
}

// Returns the free route with the fewest valves, of those whose valves are in service. If any route
// between the vats is clear, even a busy one, then only a clear one will do.
pub fn find(
  layout: Layout,
  from: Size,
  to: Size,
  is_free: [Bool],
  out_of_service: Set<Size>,
) -> Route? {
  require is_free.size == layout.places.size
  require from < layout.places.size, to < layout.places.size
  require layout.places[from] is :vat(_), layout.places[to] is :vat(_), from != to
  claim if result is some(route) {
    route.fits(layout)
      and route.is_pumped(layout)
      and route.places.first() == from
      and route.places.last() == to
      and are_in_service(route.valves, out_of_service)
      and keeps_clear(layout, from, to, route.places, out_of_service)
      and every place in route.places { is_free[place] }
  }

  claim if result is none {
    every way: Way {
      if way.leads(layout, from, to)
          and are_in_service(way.valves, out_of_service)
          and keeps_clear(layout, from, to, way.places, out_of_service) {
        any place in way.places { is_free.get(place) == false }
      }
    }
  } else {
    any way: Way { way.leads(layout, from, to) }
  }

  var way = try shortest_way(layout, from, to, is_free, out_of_service)
  is_clear = clear_places(layout, out_of_service)
  if not way.places.all(place => is_clear[place])
      and shortest_way(layout, from, to, is_clear, Set()) is not none {
    is_usable = List.filled_by(is_free.size, place => is_free[place] and is_clear[place])
    way = try shortest_way(layout, from, to, is_usable, out_of_service)
  }

  Way { places, valves, pump_at } = take way
  branches = branches_of(layout, places, valves)
  vat_branches =
    branches.filter(id => layout.valves[id].touches(from) or layout.valves[id].touches(to))
  pump = places[pump_at]
  Route { places, valves, branches, vat_branches, pump }
}

// Returns a flag for each place, which is set unless it's a pipe or a pump with a valve that's out
// of service.
fn clear_places(layout: Layout, out_of_service: Set<Size>) -> List<Bool> {
  claim result.size == layout.places.size
  claim every place, flag in result { flag == is_clear_at(layout, place, out_of_service) }

  List.filled_by(layout.places.size, place => {
    layout.places[place] is :vat(_) or not layout.valves_at[place].any(id => out_of_service.has(id))
  })
}

// Returns the way with the fewest valves that uses only free places and valves that are in service,
// or none if there isn't one.
fn shortest_way(
  layout: Layout,
  from: Size,
  to: Size,
  is_free: [Bool],
  out_of_service: Set<Size>,
) -> Way? {
  require is_free.size == layout.places.size
  require from < layout.places.size, to < layout.places.size
  require layout.places[from] is :vat(_), layout.places[to] is :vat(_), from != to
  claim if result is some(way) {
    way.leads(layout, from, to)
      and are_in_service(way.valves, out_of_service)
      and every place in way.places { is_free[place] }
  } else {
    is_blocked(layout, from, to, is_free, out_of_service)
  }

  if not is_free[from] or not is_free[to] { return none }
  exits = search_back(layout, from, to, is_free, out_of_service)
  if exits[from] is none {
    prove is_blocked(layout, from, to, is_free, out_of_service) by {
      misses_no_way(layout, exits, from, to, is_free, out_of_service)
    }

    return none
  }

  var places: List<Size> = [from], valves = List<Size>(), pump_at = 0, place = from
  while place != to {
    invariant is_line(layout, places, valves) and places[0] == from and places[valves.size] == place
    invariant every passed in places { is_free[passed] }
    invariant are_in_service(valves, out_of_service)
    invariant place == to or exits[place] is not none
    invariant if pump_at != 0 {
      2 <= pump_at < places.size
        and layout.places[places[pump_at]] is :pump
        and (place != to or pump_at < places.size - 2)
    }

    invariant every at in 1..places.size {
      kind = layout.places[places[at]]
      if pump_at == 0 or at < pump_at {
        kind is :suction_pipe
      } else if at > pump_at {
        kind is :delivery_pipe or (at == valves.size and place == to)
      }
    }

    valve = exits[place] else never
    place = layout.valves[valve].other_end(place)
    valves.push(valve)
    places.push(place)
    if layout.places[place] is :pump { pump_at = valves.size }
  }

  Way { places, valves, pump_at }
}

// Returns the route that's just this vat, so that each of its valves is a branch.
pub fn only(layout: Layout, vat: Size) -> Route {
  require vat < layout.places.size
  claim result.fits(layout) and result.places == [vat]

  branches = layout.valves_at[vat]
  Route { places: [vat], valves: [], branches, vat_branches: branches, pump: none }
}

// Searches breadth first from the receiving vat, against the flow, until it meets the sending one.
// For each place that it reaches, it returns the valve that leads on toward the receiving vat.
fn search_back(
  layout: Layout,
  from: Size,
  to: Size,
  is_free: [Bool],
  out_of_service: Set<Size>,
) -> List<Size?> {
  require is_free.size == layout.places.size, to < layout.places.size
  claim leads_on(layout, result, to, is_free, out_of_service)
  claim if result.get(from) is some(none) {
    is_exhausted(layout, result, from, to, is_free, out_of_service)
  }

  var exits = List<Size?>.filled(layout.places.size, none), queue: List<Size> = [to], done = 0
  while done < queue.size {
    invariant every id in queue { id < exits.size and is_on_the_way(layout, exits, to, id) }
    invariant every id in 0..exits.size {
      if is_on_the_way(layout, exits, to, id) { queue.has(id) }
    }

    invariant every at in 0..done {
      every valve in layout.valves_at[queue[at]] {
        is_tried(layout, exits, from, is_free, out_of_service, queue[at], valve)
      }
    }

    place = queue[done]
    done += 1
    for tried, valve in layout.valves_at[place] {
      invariant every id in layout.valves_at[place][..tried] {
        is_tried(layout, exits, from, is_free, out_of_service, place, id)
      }

      upstream = layout.valves[valve].other_end(place)
      if exits[upstream] is not none or not is_free[upstream] { continue }
      if not can_flow(layout.places[upstream], layout.places[place]) { continue }
      if out_of_service.has(valve) { continue }
      if upstream == from {
        exits[upstream] = valve
        return exits
      }

      // A route never passes through a third vat.
      if layout.places[upstream] is :vat(_) { continue }
      exits[upstream] = valve
      queue.push(upstream)
    }
  }

  exits
}

// Says that each exit is in service, and leaves a free place with the flow, for the receiving vat
// or for another place that has an exit.
spec fn leads_on(
  layout: Layout,
  exits: [Size?],
  to: Size,
  is_free: [Bool],
  out_of_service: Set<Size>,
) -> Bool {
  exits.size == layout.places.size and is_free.size == exits.size and every place, exit in exits {
    if exit is some(id) {
      id < layout.valves.size and layout.valves[id].touches(place) and is_free[place] and {
        next = layout.valves[id].other_end(place)
        not out_of_service.has(id)
          and can_flow(layout.places[place], layout.places[next])
          and is_on_the_way(layout, exits, to, next)
      }
    }
  }
}

spec fn is_on_the_way(layout: Layout, exits: [Size?], to: Size, place: Int) -> Bool {
  place == to
    or (exits.get(place) is some(some(_)) and layout.places.get(place) is not some(:vat(_)))
}

// Says that the search has tried each valve of each place that it reached.
spec fn is_exhausted(
  layout: Layout,
  exits: [Size?],
  from: Size,
  to: Size,
  is_free: [Bool],
  out_of_service: Set<Size>,
) -> Bool {
  every place, ids in layout.valves_at {
    if is_on_the_way(layout, exits, to, place) {
      every id in ids {
        is_tried(layout, exits, from, is_free, out_of_service, place, id)
      }
    }
  }
}

// Says that if liquid could come to the place through this valve, it comes from a third vat, or
// from somewhere else that the search has reached.
spec fn is_tried(
  layout: Layout,
  exits: [Size?],
  from: Size,
  is_free: [Bool],
  out_of_service: Set<Size>,
  place: Int,
  id: Size,
) -> Bool {
  valve = layout.valves.get(id) else return false
  upstream = valve.other_end(place)
  if is_free.get(upstream) == true
      and not out_of_service.has(id)
      and layout.places.get(upstream) is some(source)
      and layout.places.get(place) is some(sink)
      and can_flow(source, sink) {
    exits.get(upstream) is some(some(_)) or (upstream != from and source is :vat(_))
  }
}

proof fn misses_no_way(
  layout: Layout,
  exits: [Size?],
  from: Size,
  to: Size,
  is_free: [Bool],
  out_of_service: Set<Size>,
) {
  require is_free.size == layout.places.size, exits.get(from) is some(none)
  require from != to, is_exhausted(layout, exits, from, to, is_free, out_of_service)
  claim is_blocked(layout, from, to, is_free, out_of_service)

  prove every way: Way {
    if way.leads(layout, from, to)
        and are_in_service(way.valves, out_of_service)
        and (every place in way.places { is_free[place] }) {
      exits.get(way.places[0]) is some(some(_))
    }
  } by {
    reaches(layout, exits, is_free, out_of_service, way, from, to, 0)
  }
}

// A search that was exhausted has reached each place of a free way, working back from its end.
proof fn reaches(
  layout: Layout,
  exits: [Size?],
  is_free: [Bool],
  out_of_service: Set<Size>,
  way: Way,
  from: Size,
  to: Size,
  at: Int,
) {
  require is_free.size == layout.places.size,
    is_exhausted(layout, exits, from, to, is_free, out_of_service)
  require from != to, way.leads(layout, from, to), every place in way.places { is_free[place] }
  require are_in_service(way.valves, out_of_service), 0 <= at < way.valves.size
  claim exits.get(way.places[at]) is some(some(_))
  decreases way.valves.size - at

  if at + 1 < way.valves.size {
    reaches(layout, exits, is_free, out_of_service, way, from, to, at + 1)
  }

  prove layout.valves_at[way.places[at + 1]].has(way.valves[at])
}

fn branches_of(layout: Layout, places: [Size], valves: [Size]) -> List<Size> {
  claim every id in result { id < layout.valves.size }
  claim every id, valve in layout.valves {
    result.has(id) == (touches_any(valve, places) and not valves.has(id))
  }

  (on_route, in_line) = (Set.of(places), Set.of(valves))
  var branches = List<Size>()
  for id, valve in layout.valves {
    invariant every branch in branches { branch < id }
    invariant every seen in 0..id {
      branches.has(seen) == (touches_any(layout.valves[seen], places) and not valves.has(seen))
    }

    if (on_route.has(valve.a) or on_route.has(valve.b)) and not in_line.has(id) {
      branches.push(id)
    }
  }

  branches
}
