// Chooses which route a request gets.

import ./layout { Layout }
import ./route { Route, Way, are_in_service }
import ./search { shortest_way }

// Returns the free route with the fewest valves, of those whose valves are in service. If any route
// between the vats is clear, even a busy one, then only a clear one will do.
pub fn find(
  layout: Layout,
  from: Size,
  to: Size,
  is_free: [Bool],
  out_of_service: Set<Size>,
) -> Route? {
  require is_free.size == layout.places.size
  require from < layout.places.size, to < layout.places.size
  require layout.places[from] is :vat(_), layout.places[to] is :vat(_), from != to
  claim if result is some(found) {
    found.fits(layout)
      and found.is_pumped(layout)
      and found.places.first() == from
      and found.places.last() == to
      and are_in_service(found.valves, out_of_service)
      and keeps_clear(layout, from, to, found.places, out_of_service)
      and every place in found.places { is_free[place] }
  }

  claim if result is none {
    every way: Way {
      if way.leads(layout, from, to)
          and are_in_service(way.valves, out_of_service)
          and keeps_clear(layout, from, to, way.places, out_of_service) {
        any place in way.places { is_free.get(place) == false }
      }
    }
  } else {
    any way: Way { way.leads(layout, from, to) }
  }

  var way = try shortest_way(layout, from, to, is_free, out_of_service)
  is_clear = clear_places(layout, out_of_service)
  if not way.places.all(place => is_clear[place])
      and shortest_way(layout, from, to, is_clear, Set()) is not none {
    is_usable = List.filled_by(is_free.size, place => is_free[place] and is_clear[place])
    way = try shortest_way(layout, from, to, is_usable, out_of_service)
  }

  route.along(layout, way)
}

// Returns a flag for each place, which is set unless it's a pipe or a pump with a valve that's out
// of service.
fn clear_places(layout: Layout, out_of_service: Set<Size>) -> List<Bool> {
  claim result.size == layout.places.size
  claim every place, flag in result { flag == is_clear_at(layout, place, out_of_service) }

  List.filled_by(layout.places.size, place => {
    layout.places[place] is :vat(_) or not layout.valves_at[place].any(id => out_of_service.has(id))
  })
}

// Says that these places are clear, or else that no way between the two vats is, free or not.
pub spec fn keeps_clear(
  layout: Layout,
  from: Int,
  to: Int,
  places: [Size],
  out_of_service: Set<Size>,
) -> Bool {
  are_clear(layout, places, out_of_service) or every way: Way {
    not (way.leads(layout, from, to) and are_clear(layout, way.places, out_of_service))
  }
}

spec fn are_clear(layout: Layout, places: [Size], out_of_service: Set<Size>) -> Bool {
  every place in places { is_clear_at(layout, place, out_of_service) }
}

// Says that no valve that's out of service touches the place, unless it's a vat.
spec fn is_clear_at(layout: Layout, place: Int, out_of_service: Set<Size>) -> Bool {
  layout.places.get(place) is some(:vat(_))
    or every id, valve in layout.valves { not (out_of_service.has(id) and valve.touches(place)) }
}
