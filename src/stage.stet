// The stages of a transfer, and what each one has open, has shut and waits for.

// Which of the route's own valves a stage has open. It has the rest shut.
pub type Opened = nothing | all_but_outlet | all  // The outlet is the sending vat's valve.

// Which side branches have to be confirmed shut before a stage can go on. Every stage orders them
// all shut.
pub type NeededBranches = all | those_of_the_vats

// A stage orders its valves shut and waits for them, then orders its valves open and waits for
// them, and then runs any job. Stages come in this order, though some may be skipped, and a
// transfer goes between draining and sealing for as long as branches leak.
pub table Stage | opened: Opened  | needed_branches: NeededBranches {
  // Any rinse that this liquid needs, and then the opening measurement.
  preparing     | :nothing        | :all
  // No job. The route is still dry, and the outlet is opened once the rest is confirmed.
  proving       | :all_but_outlet | :all
  // The pump.
  pumping       | :all            | :all
  // The drain, into the receiving vat.
  draining      | :all_but_outlet | :all
  // No job. A leaking branch holds up the drain, and mustn't have a way into the receiving vat.
  sealing       | :nothing        | :all
  // A rinse that the next liquid needs.
  rinsing       | :nothing        | :all
  // The closing measurement.
  closing       | :nothing        | :those_of_the_vats
  over          | :nothing        | :all
}

// Says how far a transfer at this stage has got. Sealing is only a pause on the way to the drain.
pub spec fn Stage.progress(self) -> Int {
  if self is :sealing { Int(Stage.draining) } else { Int(self) }
}
