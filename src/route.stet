// A route leads from one vat to another, through a pump. A stocktake's route is just one vat.

import ./layout { Layout, Valve }

pub type Route {
  // In the order of flow, from the sending vat to the receiving one.
  pub readonly places: List<Size>,
  pub readonly valves: List<Size>,        // The valve after each place but the last.
  pub readonly branches: List<Size>,      // Every other valve that touches one of the places.
  pub readonly vat_branches: List<Size>,  // Those of the branches that touch one of its vats.
  pub readonly pump: Size?,               // There's none if the route is just one vat.
}
  claim @places.size == @valves.size + 1
  claim every id in @vat_branches { @branches.has(id) }

// Says that the route is an unbroken line of this layout's valves, and that its branches are
// exactly the other valves that lead off it.
pub spec fn Route.fits(self, layout: Layout) -> Bool {
  is_line(layout, @places, @valves)
    and @is_within(layout.valves.size)
    and every id, valve in layout.valves {
      @branches.has(id) == (touches_any(valve, @places) and not @valves.has(id))
        and @vat_branches.has(id)
          == (@branches.has(id)
            and (valve.touches(@places[0]) or valve.touches(@places[@valves.size])))
    }
}

// Says that the route passes only suction pipes, then its pump, and then delivery pipes. So it has
// no second pump, and no third vat.
pub spec fn Route.is_pumped(self, layout: Layout) -> Bool {
  any at, place in @places { @pump == place and is_pumped_at(layout, @places, at) }
}

spec fn is_pumped_at(layout: Layout, places: [Size], pump_at: Int) -> Bool {
  2 <= pump_at < places.size - 2 and every at, place in places {
    match layout.places.get(place) {
      some(:vat(_)) => at == 0 or at == places.size - 1
      some(:suction_pipe) => 0 < at < pump_at
      some(:pump) => at == pump_at
      some(:delivery_pipe) => pump_at < at < places.size - 1
      none => false
    }
  }
}

// Any line of places and valves that might be a route, whether or not the search would find it.
pub data Way { places: List<Size>, valves: List<Size>, pump_at: Int }

// The only way from a vat to itself is a stocktake's, which is just that vat.
pub spec fn Way.leads(self, layout: Layout, from: Int, to: Int) -> Bool {
  is_line(layout, @places, @valves)
    and (if from == to { @valves.is_empty() } else { is_pumped_at(layout, @places, @pump_at) })
    and @places.first() == from
    and @places.last() == to
}

// Says that none of these valves is out of service.
pub spec fn are_in_service(valves: [Size], out_of_service: Set<Size>) -> Bool {
  every id in valves { not out_of_service.has(id) }
}

// Returns the places between the two vats, including the pump.
pub fn Route.pipes(self) -> [Size] {
  claim if @valves.is_empty() {
    result.is_empty()
  } else {
    [@places[0]] + result + [@places[@places.size - 1]] == @places
  }

  claim every pipe in result { @places.has(pipe) }

  @places[1..max(@places.size - 1, 1)]
}

// Whether the valve is on the route, or is one of its branches.
pub fn Route.depends_on(self, valve: Size) -> Bool { @valves.has(valve) or @branches.has(valve) }

pub spec fn Route.is_within(self, valve_count: Int) -> Bool {
  (every id in @valves { id < valve_count }) and every id in @branches { id < valve_count }
}

pub spec fn Route.is_apart_from(self, other: Route) -> Bool {
  every place in @places { not other.places.has(place) }
}

// Routes that share no place have no valve in common, except as a branch of both.
pub proof fn share_only_branches(layout: Layout, one: Route, other: Route) {
  require one.fits(layout), other.fits(layout), one.is_apart_from(other)
  claim every id in one.valves { not other.valves.has(id) and not other.branches.has(id) }
  claim every id in other.valves { not one.branches.has(id) }
}

// Only a route's first valve touches its sending vat.
pub proof fn leaves_once(layout: Layout, route: Route) {
  require route.fits(layout)
  require route.valves.is_empty()
    or (route.is_pumped(layout) and route.places.first() != route.places.last())
  claim every at, id in route.valves { layout.valves[id].touches(route.places[0]) == (at == 0) }
}

pub spec fn is_line(layout: Layout, places: [Size], valves: [Size]) -> Bool {
  places.size == valves.size + 1
    and (every place in places { place < layout.places.size })
    and every i, id in valves {
      id < layout.valves.size and joins(layout.valves[id], places[i], places[i + 1])
    }
}

spec fn joins(valve: Valve, x: Int, y: Int) -> Bool {
  (valve.a == x and valve.b == y) or (valve.a == y and valve.b == x)
}

pub spec fn touches_any(valve: Valve, places: [Size]) -> Bool {
  places.has(valve.a) or places.has(valve.b)
}

// Returns the route that takes this way between two vats.
pub fn along(layout: Layout, take way: Way) -> Route {
  proved require is_line(layout, way.places, way.valves)
  proved require is_pumped_at(layout, way.places, way.pump_at)
  claim result.fits(layout) and result.is_pumped(layout)
  claim result.places == way.places and result.valves == way.valves

  Way { places, valves, pump_at } = take way
  (from, to) = (places[0], places[valves.size])
  branches = branches_of(layout, places, valves)
  vat_branches =
    branches.filter(id => layout.valves[id].touches(from) or layout.valves[id].touches(to))
  pump = places[pump_at]
  Route { places, valves, branches, vat_branches, pump }
}

// Returns the route that's just this vat, so that each of its valves is a branch.
pub fn only(layout: Layout, vat: Size) -> Route {
  require vat < layout.places.size
  claim result.fits(layout) and result.places == [vat]

  branches = layout.valves_at[vat]
  Route { places: [vat], valves: [], branches, vat_branches: branches, pump: none }
}

fn branches_of(layout: Layout, places: [Size], valves: [Size]) -> List<Size> {
  claim every id in result { id < layout.valves.size }
  claim every id, valve in layout.valves {
    result.has(id) == (touches_any(valve, places) and not valves.has(id))
  }

  (on_route, in_line) = (Set.of(places), Set.of(valves))
  var branches = List<Size>()
  for id, valve in layout.valves {
    invariant every branch in branches { branch < id }
    invariant every seen in 0..id {
      branches.has(seen) == (touches_any(layout.valves[seen], places) and not valves.has(seen))
    }

    if (on_route.has(valve.a) or on_route.has(valve.b)) and not in_line.has(id) {
      branches.push(id)
    }
  }

  branches
}
