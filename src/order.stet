// What the library tells the plant program to do.

pub type Job =
  | opening_measurement  // Measure both vats.
  | pump                 // Run the pump until it has moved the requested liters.
  | drain                // Empty the route's pipes into the receiving vat.
  | rinse                // Rinse the route's pipes and pump to waste, and leave them empty.
  | closing_measurement  // Measure both vats again.
  | stocktake            // Measure one vat, which is both `from` and `to`.

// One job of one transfer or stocktake. The plant answers it once, with Plant.report_measurement
// for a transfer's measurement, Plant.report_stocktake for a stocktake, and otherwise
// Plant.report_ended.
pub data Task {
  transfer: Int,
  job: Job,
  from: Int,    // The sending vat.
  to: Int,      // The receiving vat.
  pump: Int,    // It's -1 for a stocktake.
  liters: Int,  // The amount that was requested, or 0 for a stocktake.
}

// The plant answers an order for a valve with Plant.report_valve, even if it was in place already.
pub type Order =
  | shut_valve(Int)
  | open_valve(Int)
  | start(Task)
  | stop(Task)  // Break off a task that was started, and then call Plant.report_ended.

pub fn Job.measures_both_vats(self) -> Bool { self is :opening_measurement | :closing_measurement }
