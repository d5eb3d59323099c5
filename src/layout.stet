// The fixed plumbing of a distillery: its places, and the valves that join them.

// The most that an amount may be. It only keeps the difference of two differences within 64 bits.
export const max_liters = 1_000_000_000_000_000_000

pub type Liters = Int where 0 <= it <= max_liters

// Somewhere that liquid can be. A pipe is a whole stretch between valves, with any tees in it.
pub type Place =
  | vat(Int)       // The number is its capacity in liters.
  | suction_pipe   // It carries liquid from vats toward pumps.
  | pump           // It draws from suction pipes, and feeds delivery pipes.
  | delivery_pipe  // It carries liquid from pumps toward vats.

// A valve between two places, which are given by their positions in the list of places, in either
// order.
pub data Valve { a: Int, b: Int }

pub type BadLayout =
  | bad_capacity(Int)       // This vat's capacity is negative or over max_liters.
  | bad_valve(Int)          // This valve doesn't join two different places that exist.
  | pump_without_pipe(Int)  // This valve joins a pump to something other than a pipe.

pub type Layout {
  pub readonly places: List<Place>,
  pub readonly valves: List<Valve>,
  pub readonly valves_at: List<List<Size>>,  // For each place, the valves that touch it.
}
  claim every valve in @valves { valve.is_within(@places.size) }
  claim @valves_at.size == @places.size
  claim every place, ids in @valves_at {
    every id in ids { id < @valves.size and @valves[id].touches(place) }
  }
  claim every id, valve in @valves { @valves_at[valve.a].has(id) and @valves_at[valve.b].has(id) }

pub fn Layout.new(places: [Place], valves: [Valve]) -> Layout fails BadLayout {
  claim succeeds == is_sound(places, valves)
  claim if succeeds { result.places == places and result.valves == valves }

  if places.find_where(has_bad_capacity) is some(vat) { fail :bad_capacity(vat) }
  if valves.find_where(valve => not valve.is_within(places.size)) is some(id) {
    fail :bad_valve(id)
  }

  // Only a pipe says which side of the pump a valve is on.
  for id, valve in valves {
    (a, b) = (places[valve.a], places[valve.b])
    if (a is :pump and not b.is_pipe()) or (b is :pump and not a.is_pipe()) {
      fail :pump_without_pipe(id)
    }
  }

  var valves_at = List.filled(places.size, List<Size>())
  for id, valve in valves {
    valves_at[valve.a].push(id)
    valves_at[valve.b].push(id)
  }

  Layout { places, valves, valves_at }
}

// Says that each capacity is in range, and that each valve joins two places, with a pipe on the
// other side of any pump.
pub spec fn is_sound(places: [Place], valves: [Valve]) -> Bool {
  (every place in places {
    if place is :vat(liters) { 0 <= liters <= max_liters }
  })
    and every valve in valves {
      valve.a != valve.b and match (places.get(valve.a), places.get(valve.b)) {
        (none, _) | (_, none) => false
        (some(:pump), some(other)) | (some(other), some(:pump)) =>
          other is :suction_pipe | :delivery_pipe
        else => true
      }
    }
}

// Returns none if there's no such place, or it isn't a vat.
pub fn Layout.capacity(self, place: Int) -> Int? {
  claim every liters: Int { (result == liters) == (@places.get(place) == :vat(liters)) }

  :vat(liters) = try @places.get(place) else return none
  liters
}

pub fn Valve.is_within(self, place_count: Int) -> Bool {
  0 <= @a < place_count and 0 <= @b < place_count and @a != @b
}

pub fn Valve.touches(self, place: Int) -> Bool { @a == place or @b == place }

pub fn Valve.other_end(self, place: Int) -> Int {
  if @a == place { @b } else { @a }
}

fn Place.is_pipe(self) -> Bool { self is :suction_pipe | :delivery_pipe }

fn has_bad_capacity(place: Place) -> Bool { place is :vat(liters) and Liters.of(liters) is none }
