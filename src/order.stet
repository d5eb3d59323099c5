// What the library tells the plant program to do.

pub type Job =
  | opening_measurement  // Measure both vats.
  | pump                 // Run the pump until it has moved the requested liters.
  | drain                // Empty the route's pipes into the receiving vat.
  | rinse                // Rinse the route's pipes and pump to waste, and leave them empty.
  | closing_measurement  // Measure both vats again.

// One job of one transfer. The plant answers it once, with Plant.report_measurement for a
// measurement, and otherwise with Plant.report_ended.
pub data Task {
  transfer: Int,
  job: Job,
  from: Int,  // The sending vat.
  to: Int,    // The receiving vat.
  pump: Int,
  liters: Int,  // The amount that was requested.
}

// The plant answers an order for a valve with Plant.report_valve, even if it was in place already.
pub type Order =
  | shut_valve(Int)
  | open_valve(Int)
  | start(Task)
  | stop(Task)  // Break off a task that was started, and then call Plant.report_ended.

pub fn Job.is_measurement(self) -> Bool { self is :opening_measurement | :closing_measurement }
