// The four plants that the tests use, and the states that several files start from.

import ../pipework { Plant }
import ../src/layout { Place, Valve }
import ../src/order { Job }
import ../src/record { Measurement, Request }
import ../src/residue { HarmlessChange }
import ./helpers { jobs, measure_opening, orders, transfer }

fn plant_of(
  places: [Place],
  joints: [(Int, Int)],
  harmless: [HarmlessChange] = [],
  are_pipes_clean: Bool = true,
) -> Plant {
  Plant.new(places, joints.map(((a, b)) => Valve { a, b }), harmless, are_pipes_clean)
}

fn reported_shut(take plant: Plant, valve_count: Int) -> Plant {
  for valve in 0..valve_count { plant.report_valve(valve, :shut) }
  plant
}

const vat = Place.vat(30_000)
const line: List<Place> = [:suction_pipe, :pump, :delivery_pipe]

// The plant with one line. Valves 0 to 3 lead from vat 0 through pump 4 to vat 1, and valve 4 is
// vat 2's outlet.
pub fn unreported_plant() -> Plant {
  plant_of([vat, vat, vat] + line, [(0, 3), (3, 4), (4, 5), (5, 1), (2, 3)])
}

pub fn shut_plant() -> Plant { reported_shut(unreported_plant(), 5) }

// Returns a plant that has just taken transfer 1's opening measurement.
pub fn measured_plant() -> Plant {
  var plant = shut_plant()
  plant.request(transfer)
  measure_opening(edit plant)
  plant
}

// Returns a plant that has ordered valves 1 to 3 open, and has had no answer from valve 3.
pub fn proving_plant() -> Plant {
  var plant = measured_plant()
  expect orders(edit plant, silent: [3]) == "shut 4, open 1, open 2, open 3"
  plant
}

// Returns a plant that has just started transfer 1's pump.
pub fn pumping_plant() -> Plant {
  var plant = measured_plant()
  expect orders(edit plant) == "shut 4, open 1, open 2, open 3, open 0, pump"
  plant
}

// The plant with two lines. The short route from vat 0 to vat 1 has valves 0 to 3, and the long one
// has valves 4 to 8. Valve 9 is vat 2's outlet, into the short route's suction pipe.
pub fn two_line_plant(are_pipes_clean: Bool = true, harmless: [HarmlessChange] = []) -> Plant {
  places = [vat, vat, vat] + line + line + [Place.delivery_pipe]
  joints = [(0, 3), (3, 4), (4, 5), (5, 1), (0, 6), (6, 7), (7, 8), (8, 9), (9, 1), (2, 3)]
  reported_shut(plant_of(places, joints, harmless, are_pipes_clean), joints.size)
}

pub const short_route: List<Size> = [0, 3, 4, 5, 1]
pub const long_route: List<Size> = [0, 6, 7, 8, 9, 1]

// Takes transfer 1 from its request to the start of its pump, in the plant with two lines.
pub fn pump_on_short_route(edit plant: Plant) {
  plant.request(transfer)
  measure_opening(edit plant)
  expect orders(edit plant) == "shut 4, shut 8, shut 9, open 1, open 2, open 3, open 0, pump"
}

// Returns the plant with two lines, whose transfer 1 has been measured, and has had no answer from
// this side branch.
pub fn waiting_for(valve: Int) -> Plant {
  var plant = two_line_plant()
  plant.request(transfer)
  measure_opening(edit plant)
  expect orders(edit plant, silent: [valve]) == "shut 4, shut 8, shut 9"
  plant
}

// The plant with five vats. Each has an outlet to, and an inlet from, line A of places 5 to 7 and
// line B of places 8 to 10.
pub fn five_vat_plant() -> Plant {
  var joints: List<(Int, Int)> = [(5, 6), (6, 7), (8, 9), (9, 10)]
  for from in 0..5 { joints.append([(from, 5), (from, 8)]) }
  for to in 0..5 { joints.append([(7, to), (10, to)]) }
  reported_shut(plant_of(List.filled(5, vat) + line + line, joints), joints.size)
}

pub fn outlet_to_a(from: Int) -> Int { 4 + 2 * from }

pub fn outlet_to_b(from: Int) -> Int { 5 + 2 * from }

// The still house. Vats 0 and 1 share pump 6, vat 2 has pump 9, and both pumps can fill vats 3 and
// 4. With no rinse, liquid 1 may follow liquid 0, and liquid 3 may follow liquid 1.
pub fn unreported_still_house(are_pipes_clean: Bool = true) -> Plant {
  first_line: List<(Int, Int)> = [(0, 5), (1, 5), (5, 6), (6, 7), (7, 3), (7, 4)]
  second_line: List<(Int, Int)> = [(2, 8), (8, 9), (9, 10), (10, 3), (10, 4)]
  plant_of(
    List.filled(5, Place.vat(1000)) + line + line,
    first_line + second_line,
    [HarmlessChange { earlier: 0, later: 1 }, HarmlessChange { earlier: 1, later: 3 }],
    are_pipes_clean,
  )
}

pub fn still_house(are_pipes_clean: Bool = true) -> Plant {
  reported_shut(unreported_still_house(are_pipes_clean), 11)
}

// A request in the still house, and its two measurements.
pub fn trip(number: Int, from: Int, to: Int, liquid: Int = 0) -> Request {
  Request { transfer: number, from, to, liquid, liters: 400 }
}

pub const before = Measurement { from: 900, to: 100 }
pub const after = Measurement { from: 500, to: 497 }

// Answers each of these jobs in turn, and returns the jobs that are ordered after the last of them.
pub fn answer(edit plant: Plant, number: Int, due: [Job]) -> Text {
  var ordered = jobs(edit plant)
  for job in due {
    match job {
      :opening_measurement => _ = plant.report_measurement(number, job, before)
      :closing_measurement => _ = plant.report_measurement(number, job, after)
      else => plant.report_ended(number, job)
    }

    ordered = jobs(edit plant)
  }

  ordered
}

// Returns the still house with transfer 1 on pump 6, and transfer 2 on pump 9.
pub fn both_pumping() -> Plant {
  var plant = still_house()
  plant.request(trip(1, 0, 3))
  plant.request(trip(2, 2, 4))
  expect answer(edit plant, 1, [:opening_measurement]) == "pump 1"
  expect answer(edit plant, 2, [:opening_measurement]) == "pump 2"
  plant
}
