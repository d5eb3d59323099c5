// What each valve was told to do, and what the plant last said that it's doing.

pub type Position =
  | unknown  // It's moving, or its switches don't agree.
  | shut
  | open

type Proof =
  | given
  | to_ask_for  // An order has to be sent, even if the valve seems to be in place.
  | awaited     // An order was sent, and no report since then agrees with it.

pub type ValveState {
  pub readonly reported: Position? = none,
  pub readonly ordered: Position = :shut,  // Valves are meant to be shut unless they're in use.
  proof: Proof = :given,
}
  // Nothing but a report can confirm a valve.
  claim every method except [report] { @proof is not :given or self == old self }

pub fn ValveState.new() -> ValveState { ValveState {} }

// Whether the valve's last order and its last report both say `position`.
pub fn ValveState.is_at(self, position: Position) -> Bool {
  @ordered == position and @reported == position
}

// Whether, as well, it has been reported there since that order.
pub fn ValveState.is_confirmed(self, position: Position) -> Bool {
  @is_at(position) and @proof is :given
}

pub fn ValveState.needs_order(self, position: Position) -> Bool {
  not @is_confirmed(position) and not (@ordered == position and @proof is :awaited)
}

pub fn ValveState.order(edit self, position: Position) {
  // An earlier report never confirms an order.
  claim not @is_confirmed(position)

  (@ordered, @proof) = (position, :awaited)
}

// Makes the valve unconfirmed until it has been ordered and reported again.
pub fn ValveState.doubt(edit self) { @proof = :to_ask_for }

// Whether this report would mean that the valve has left its place without being told to. One that
// has never been reported should have been shut.
pub fn ValveState.would_stray(self, position: Position) -> Bool {
  (@reported else :shut) == @ordered and position != @ordered
}

pub fn ValveState.report(edit self, position: Position) {
  @reported = position
  if @proof is :awaited and position == @ordered { @proof = :given }
}
