// What each valve was told to do, and what the plant last said that it's doing.

pub type Position =
  | unknown  // It's moving, or its switches don't agree.
  | shut
  | open

type OrderStatus =
  | settled        // No order is pending.
  | to_send        // An order has to be sent, even if the valve seems to be in place.
  | awaited        // An order was sent, and the valve has neither obeyed it nor strayed since.
  | left_standing  // The same, but it's no transfer's, so one that needs the valve sends its own.

// Something that has happened to a valve.
pub type Event =
  | order(Position)
  | report(Position)
  | doubt  // It has to be proved afresh.

pub type ValveState {
  pub readonly reported: Position? = none,
  pub readonly ordered: Position = :shut,  // Valves are meant to be shut unless they're in use.
  status: OrderStatus = :settled,
  // Oldest first. The claims judge a valve by this, and not by the fields that the code keeps.
  pub readonly history: ProofOnly<List<Event>> = proof_only([]),
}
  claim standing_order(@history) == if @status is :to_send { none } else { @ordered }
  claim if @status is :settled and @reported is some(position) {
    @history.last() == :report(position)
  }
  claim if @history.last() is some(:report(position)) { @reported == position }
  claim if @is_outstanding() { @history.last() != :report(@ordered) }
  claim last_report(@history) == @reported
  claim is_told_to_shut(@history) == (@ordered is :shut and @is_outstanding())
  // Nothing but a report can confirm a valve.
  claim every method except [report] { @status is not :settled or identical(self, old self) }
  claim every method except [report] { @reported == old @reported }

// Returns the position that was last ordered, or none if the valve has been doubted since.
pub spec fn standing_order(history: [Event]) -> Position? {
  match history.last() {
    none => :shut
    some(:order(position)) => position
    some(:doubt) => none
    some(:report(_)) => standing_order(history[..history.size - 1])
  }
}

// Says that the latest event is a report of this position, and that so was the latest order.
pub spec fn confirms(history: [Event], position: Position) -> Bool {
  history.last() == :report(position) and standing_order(history) == position
}

spec fn last_report(history: [Event]) -> Position? {
  match history.last() {
    none => none
    some(:report(position)) => position
    some(_) => last_report(history[..history.size - 1])
  }
}

// Says that the valve has been ordered shut, and since then has neither shut, strayed nor been
// doubted.
pub spec fn is_told_to_shut(history: [Event]) -> Bool {
  event = history.last() else return false
  earlier = history[..history.size - 1]
  match event {
    :order(position) => position is :shut
    :doubt => false
    :report(position) => position is not :shut
      and last_report(earlier) is some(:open | :unknown)
      and is_told_to_shut(earlier)
  }
}

// Says that the valve was last reported open or unknown, and hasn't been ordered shut since it
// strayed, or since a cancel beside it.
pub spec fn is_left_open(state: ValveState) -> Bool {
  state.reported is some(:open | :unknown) and not is_told_to_shut(state.history)
}

pub fn ValveState.new() -> ValveState { ValveState {} }

// Whether the valve's last order and its last report both say `position`.
pub fn ValveState.is_at(self, position: Position) -> Bool {
  claim if result { @reported == position and @ordered == position }

  @ordered == position and @reported == position
}

// Whether, as well, it has been reported there since that order.
pub fn ValveState.is_confirmed(self, position: Position) -> Bool {
  claim result == confirms(@history, position)

  @is_at(position) and @status is :settled
}

pub fn ValveState.needs_order(self, position: Position) -> Bool {
  not @is_confirmed(position) and not (@ordered == position and @status is :awaited)
}

pub fn ValveState.order(edit self, position: Position) {
  // An earlier report never confirms an order.
  claim not @is_confirmed(position)

  (@ordered, @status) = (position, :awaited)
  @history = proof_only(@history + [:order(position)])
}

// Orders the valve shut, but not for any transfer.
pub fn ValveState.shut_off(edit self) {
  @order(:shut)
  @leave_order_standing()
}

// Lets the valve's last order stand, but has any transfer that needs the valve send its own.
pub fn ValveState.leave_order_standing(edit self) {
  claim @is_left_standing_from(old self)

  if @status is :awaited { @status = :left_standing }
}

// Whether the valve's last order still stands, and has yet to be obeyed.
pub fn ValveState.is_outstanding(self) -> Bool { @status is :awaited | :left_standing }

// Makes the valve unconfirmed until it has been ordered and reported again.
pub fn ValveState.doubt(edit self) {
  @status = :to_send
  @history = proof_only(@history + [:doubt])
}

// Forgets an order that the valve hasn't obeyed, so that it's sent again if it's still needed.
pub fn ValveState.retry_order(edit self) {
  claim @is_retried_from(old self)

  if @is_outstanding() { @doubt() }
}

// Whether this report would mean that the valve has left its place without being told to. One that
// has never been reported should have been shut.
pub fn ValveState.would_stray(self, position: Position) -> Bool {
  (@reported else :shut) == @ordered and position != @ordered
}

pub fn ValveState.report(edit self, position: Position) {
  // A valve that strays isn't on its way to where it was ordered, so it needs another order.
  if @is_outstanding() and (position == @ordered or @would_stray(position)) { @status = :settled }
  @reported = position
  @history = proof_only(@history + [:report(position)])
}

// Says that this one event has happened to the valve, and nothing else.
pub spec fn ValveState.follows(self, before: ValveState, event: Event) -> Bool {
  @history == before.history + [event]
    and @reported == (if event is :report(position) { position } else { before.reported })
    and @ordered == (if event is :order(position) { position } else { before.ordered })
}

// Says that the valve has to be proved afresh, and has been neither ordered nor reported.
pub spec fn ValveState.is_doubted_from(self, before: ValveState) -> Bool {
  @history.last() == :doubt and @reported == before.reported and @ordered == before.ordered
}

// Says that the valve has been doubted if it had an order outstanding, and is otherwise as it was.
pub spec fn ValveState.is_retried_from(self, before: ValveState) -> Bool {
  not @is_outstanding()
    and if before.is_outstanding() { @is_doubted_from(before) } else { identical(self, before) }
}

// Says that nothing has happened to the valve, and that no transfer is waiting for it.
pub spec fn ValveState.is_left_standing_from(self, before: ValveState) -> Bool {
  not @is_awaited()
    and @history == before.history
    and @reported == before.reported
    and @ordered == before.ordered
}

// Says that the valve has been given an order by a transfer, and isn't yet confirmed.
pub spec fn ValveState.is_awaited(self) -> Bool {
  @status is :awaited and standing_order(@history) == @ordered and not confirms(@history, @ordered)
}
