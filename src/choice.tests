import random
import ./layout { Place, Valve }

fn layout_of(places: [Place], joints: [(Int, Int)]) -> Layout {
  Layout.new(places, joints.map(((a, b)) => Valve { a, b }))
}

// Vat 0 reaches vat 4 by pump 2, or the long way by pipe 5 and pump 6. Valve 7 bypasses the pumps.
fn two_ways() -> Layout {
  layout_of(
    [:vat(9), :suction_pipe, :pump, :delivery_pipe, :vat(9), :suction_pipe, :pump],
    [(0, 1), (1, 2), (2, 3), (3, 4), (5, 1), (5, 6), (3, 6), (1, 3)],
  )
}

fn all_free_but(busy: [Int]) -> List<Bool> { List.filled_by(7, place => not busy.has(place)) }

test "the shortest route through a pump is taken, and the valves beside it are its branches" {
  found = find(two_ways(), 0, 4, all_free_but([]), Set()) else panic("no route")
  expect found.places == [0, 1, 2, 3, 4] and found.pump == 2
  expect found.valves == [0, 1, 2, 3] and found.branches == [4, 6, 7]
}

test "a route goes around what's busy" {
  found = find(two_ways(), 0, 4, all_free_but([2]), Set()) else panic("no route")
  expect found.places == [0, 1, 5, 6, 3, 4] and found.branches == [1, 2, 7]
  expect find(two_ways(), 0, 4, all_free_but([2, each(0, 1, 3, 4, 5, 6)]), Set()) is none
}

test "a route goes around a valve that's out of service, and has it as a branch" {
  found = find(two_ways(), 0, 4, all_free_but([]), Set.of([1])) else panic("no route")
  expect found.places == [0, 1, 5, 6, 3, 4] and found.branches == [1, 2, 7]
  expect find(two_ways(), 0, 4, all_free_but([]), Set.of([1, each(0, 3, 4, 5, 6)])) is none
}

test "of two valves between the same places, a route takes the one that's in service" {
  layout = layout_of(
    [:vat(9), :suction_pipe, :pump, :delivery_pipe, :vat(9)],
    [(0, 1), (0, 1), (1, 2), (2, 3), (3, 4)],
  )
  (bad, good) = each((0, 1), (1, 0))
  found = find(layout, 0, 4, List.filled(5, true), Set.of([bad])) else panic("no route")
  expect found.valves == [good, 2, 3, 4] and found.branches == [bad]
}

test "a route doesn't run backward" {
  expect find(two_ways(), 4, 0, all_free_but([]), Set()) is none
}

test "a route doesn't pass through a third vat" {
  layout = layout_of(
    [
      :vat(9),
      :suction_pipe,
      :pump,
      :delivery_pipe,
      :vat(9),
      :suction_pipe,
      :pump,
      :delivery_pipe,
      :vat(9),
    ],
    List.filled_by(8, i => (i, i + 1)),
  )

  expect find(layout, 0, 8, List.filled(9, true), Set()) is none
}

// The model spells a path with a letter for each place, and tries every path.
fn spell(layout: Layout, path: [Size]) -> Text {
  letters = path.map(place => match layout.places[place] {
    :vat(_) => "V"
    :suction_pipe => "s"
    :pump => "P"
    :delivery_pipe => "d"
  })

  letters.join("")
}

fn is_pumped(spelling: Str) -> Bool {
  var runs = copy spelling.bytes
  runs.dedup()
  runs == "VsPdV".bytes and spelling.count("P") == 1 and spelling.count("V") == 2
}

fn fewest_places(layout: Layout, path: [Size], to: Size, is_free: [Bool]) -> Int? {
  here = path[path.size - 1]
  if not is_free[here] { return none }
  if here == to {
    return if is_pumped(spell(layout, path)) { path.size } else { none }
  }

  var sizes = List<Int>()
  for next in 0..layout.places.size {
    is_joined = layout.valves.any(v => (v.a, v.b) == (here, next) or (v.b, v.a) == (here, next))
    if not is_joined or path.has(next) { continue }
    var longer = copy path
    longer.push(next)
    if fewest_places(layout, longer, to, is_free) is some(size) { sizes.push(size) }
  }

  sizes.min()
}

test "a route is found whenever there is one, and none is shorter" (seed: u32) {
  places: List<Place> = [
    :vat(9),
    :vat(9),
    :suction_pipe,
    :suction_pipe,
    :suction_pipe,
    :pump,
    :pump,
    :delivery_pipe,
    :delivery_pipe,
    :vat(9),
  ]

  var rng = random.new(seed), joints = List<(Int, Int)>()
  for a in 0..10 {
    for b in a + 1..10 {
      is_allowed = not (a is 5 | 6 or b is 5 | 6) or a is 2..=4 or b is 7 | 8
      if is_allowed and rng.below(100) < 45 { joints.push((a, b)) }
    }
  }

  layout = layout_of(places, joints)
  is_free = List.filled_by(10, _ => rng.below(10) > 0)

  // To the model, a valve that's out of service just isn't there. Nor is any valve of the pipes and
  // pumps that it touches, so long as that leaves some path.
  percent_out = each(0, 5, 20)
  var out_of_service = Set<Size>(), left = List<(Int, Int)>()
  for id, joint in joints {
    if rng.below(100) < percent_out { out_of_service.add(id) } else { left.push(joint) }
  }

  bad_ends = out_of_service.keys().flat_map(id => [joints[id].0, joints[id].1])
  spoiled = bad_ends.filter(place => places[place] is not :vat(_))
  clear = left.filter(((a, b)) => not spoiled.has(a) and not spoiled.has(b))
  if fewest_places(layout_of(places, clear), [0], 9, List.filled(10, true)) is not none {
    left = clear
  }

  chosen = find(layout, 0, 9, is_free, out_of_service)
  expect chosen.map(found => found.places.size)
    == fewest_places(layout_of(places, left), [0], 9, is_free)
  if chosen is some(found) {
    expect is_pumped(spell(layout, found.places))
      and not out_of_service.has_any(Set.of(found.valves))
  }
}
