// Why the search misses no way. None of this is built.

part of search

// Says that each exit is in service, and leaves a usable place with the flow, for the receiving vat
// or for another place that has an exit.
spec fn leads_on(
  layout: Layout,
  exits: [Size?],
  to: Size,
  is_usable: [Bool],
  out_of_service: Set<Size>,
) -> Bool {
  exits.size == layout.places.size and is_usable.size == exits.size and every place, exit in exits {
    if exit is some(id) {
      id < layout.valves.size and layout.valves[id].touches(place) and is_usable[place] and {
        next = layout.valves[id].other_end(place)
        not out_of_service.has(id)
          and can_flow(layout.places[place], layout.places[next])
          and is_on_the_way(layout, exits, to, next)
      }
    }
  }
}

spec fn is_on_the_way(layout: Layout, exits: [Size?], to: Size, place: Int) -> Bool {
  place == to
    or (exits.get(place) is some(some(_)) and layout.places.get(place) is not some(:vat(_)))
}

// Says that the search has tried each valve of each place that it reached.
spec fn is_exhausted(
  layout: Layout,
  exits: [Size?],
  from: Size,
  to: Size,
  is_usable: [Bool],
  out_of_service: Set<Size>,
) -> Bool {
  every place, ids in layout.valves_at {
    if is_on_the_way(layout, exits, to, place) {
      every id in ids {
        is_tried(layout, exits, from, is_usable, out_of_service, place, id)
      }
    }
  }
}

// Says that if liquid could come to the place through this valve, it comes from a third vat, or
// from somewhere else that the search has reached.
spec fn is_tried(
  layout: Layout,
  exits: [Size?],
  from: Size,
  is_usable: [Bool],
  out_of_service: Set<Size>,
  place: Int,
  id: Size,
) -> Bool {
  valve = layout.valves.get(id) else return false
  upstream = valve.other_end(place)
  if is_usable.get(upstream) == true
      and not out_of_service.has(id)
      and layout.places.get(upstream) is some(source)
      and layout.places.get(place) is some(sink)
      and can_flow(source, sink) {
    exits.get(upstream) is some(some(_)) or (upstream != from and source is :vat(_))
  }
}

proof fn misses_no_way(
  layout: Layout,
  exits: [Size?],
  from: Size,
  to: Size,
  is_usable: [Bool],
  out_of_service: Set<Size>,
) {
  require is_usable.size == layout.places.size, exits.get(from) is some(none)
  require from != to, is_exhausted(layout, exits, from, to, is_usable, out_of_service)
  claim has_no_way(layout, from, to, is_usable, out_of_service)

  prove every way: Way {
    if way.leads(layout, from, to)
        and are_in_service(way.valves, out_of_service)
        and (every place in way.places { is_usable[place] }) {
      exits.get(way.places[0]) is some(some(_))
    }
  } by {
    reaches(layout, exits, is_usable, out_of_service, way, from, to, 0)
  }
}

// A search that was exhausted has reached each place of a usable way, working back from its end.
proof fn reaches(
  layout: Layout,
  exits: [Size?],
  is_usable: [Bool],
  out_of_service: Set<Size>,
  way: Way,
  from: Size,
  to: Size,
  at: Int,
) {
  require is_usable.size == layout.places.size,
    is_exhausted(layout, exits, from, to, is_usable, out_of_service)
  require from != to, way.leads(layout, from, to), every place in way.places { is_usable[place] }
  require are_in_service(way.valves, out_of_service), 0 <= at < way.valves.size
  claim exits.get(way.places[at]) is some(some(_))
  decreases way.valves.size - at

  if at + 1 < way.valves.size {
    reaches(layout, exits, is_usable, out_of_service, way, from, to, at + 1)
  }

  prove layout.valves_at[way.places[at + 1]].has(way.valves[at])
}
