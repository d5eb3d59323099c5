// Searches the plumbing for the shortest way from one vat to another, through a pump.

part search_proofs

import ./layout { Layout, Place }
import ./route { Way, are_in_service, is_line }

table can_flow(from: Place, to: Place) -> Bool {
  :vat(_)        | :suction_pipe             => true
  :suction_pipe  | :suction_pipe or :pump    => true
  :pump          | :delivery_pipe            => true
  :delivery_pipe | :delivery_pipe or :vat(_) => true
  _              | _                         => false
}

// Returns the way with the fewest valves that has only usable places and valves that are in
// service, or none if there isn't one.
pub fn shortest_way(
  layout: Layout,
  from: Size,
  to: Size,
  is_usable: [Bool],
  out_of_service: Set<Size>,
) -> Way? {
  require is_usable.size == layout.places.size
  require from < layout.places.size, to < layout.places.size
  require layout.places[from] is :vat(_), layout.places[to] is :vat(_), from != to
  claim if result is some(way) {
    way.leads(layout, from, to)
      and are_in_service(way.valves, out_of_service)
      and every place in way.places { is_usable[place] }
  } else {
    has_no_way(layout, from, to, is_usable, out_of_service)
  }

  if not is_usable[from] or not is_usable[to] { return none }
  exits = search_back(layout, from, to, is_usable, out_of_service)
  if exits[from] is none {
    prove has_no_way(layout, from, to, is_usable, out_of_service) by {
      misses_no_way(layout, exits, from, to, is_usable, out_of_service)
    }

    return none
  }

  var places: List<Size> = [from], valves = List<Size>(), pump_at = 0, place = from
  while place != to {
    invariant is_line(layout, places, valves) and places[0] == from and places[valves.size] == place
    invariant every passed in places { is_usable[passed] }
    invariant are_in_service(valves, out_of_service)
    invariant place == to or exits[place] is not none
    invariant if pump_at != 0 {
      2 <= pump_at < places.size
        and layout.places[places[pump_at]] is :pump
        and (place != to or pump_at < places.size - 2)
    }

    invariant every at in 1..places.size {
      kind = layout.places[places[at]]
      if pump_at == 0 or at < pump_at {
        kind is :suction_pipe
      } else if at > pump_at {
        kind is :delivery_pipe or (at == valves.size and place == to)
      }
    }

    valve = exits[place] else never
    place = layout.valves[valve].other_end(place)
    valves.push(valve)
    places.push(place)
    if layout.places[place] is :pump { pump_at = valves.size }
  }

  Way { places, valves, pump_at }
}

// Says that each way from one vat to the other has a valve that's out of service, or a place that
// isn't usable.
pub spec fn has_no_way(
  layout: Layout,
  from: Int,
  to: Int,
  is_usable: [Bool],
  out_of_service: Set<Size>,
) -> Bool {
  every way: Way {
    if way.leads(layout, from, to) and are_in_service(way.valves, out_of_service) {
      any place in way.places { is_usable.get(place) == false }
    }
  }
}

// Searches breadth first from the receiving vat, against the flow, until it meets the sending one.
// For each place that it reaches, it returns the valve that leads on toward the receiving vat.
fn search_back(
  layout: Layout,
  from: Size,
  to: Size,
  is_usable: [Bool],
  out_of_service: Set<Size>,
) -> List<Size?> {
  require is_usable.size == layout.places.size, to < layout.places.size
  claim leads_on(layout, result, to, is_usable, out_of_service)
  claim if result.get(from) is some(none) {
    is_exhausted(layout, result, from, to, is_usable, out_of_service)
  }

  var exits = List<Size?>.filled(layout.places.size, none), queue: List<Size> = [to], done = 0
  while done < queue.size {
    invariant every id in queue { id < exits.size and is_on_the_way(layout, exits, to, id) }
    invariant every id in 0..exits.size {
      if is_on_the_way(layout, exits, to, id) { queue.has(id) }
    }

    invariant every at in 0..done {
      every valve in layout.valves_at[queue[at]] {
        is_tried(layout, exits, from, is_usable, out_of_service, queue[at], valve)
      }
    }

    place = queue[done]
    done += 1
    for tried, valve in layout.valves_at[place] {
      invariant every id in layout.valves_at[place][..tried] {
        is_tried(layout, exits, from, is_usable, out_of_service, place, id)
      }

      upstream = layout.valves[valve].other_end(place)
      if exits[upstream] is not none or not is_usable[upstream] { continue }
      if not can_flow(layout.places[upstream], layout.places[place]) { continue }
      if out_of_service.has(valve) { continue }
      if upstream == from {
        exits[upstream] = valve
        return exits
      }

      // A route never passes through a third vat.
      if layout.places[upstream] is :vat(_) { continue }
      exits[upstream] = valve
      queue.push(upstream)
    }
  }

  exits
}
