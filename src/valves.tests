test "a valve that has never been reported isn't confirmed" {
  position = each(Position.shut, Position.open)
  expect not ValveState {}.is_confirmed(position) and ValveState {}.needs_order(position)
}

test "an order is sent once, and is confirmed by a report that agrees" {
  var valve = ValveState {}
  valve.order(:open)
  valve.report(each(Position.shut, Position.unknown))
  expect not valve.is_confirmed(:open) and not valve.needs_order(:open)
  valve.report(:open)
  expect valve.is_confirmed(:open) and not valve.needs_order(:open)
}

test "a valve that's called back before it has moved isn't confirmed by its old report" {
  var valve = ValveState {}
  valve.report(:shut)
  valve.order(:open)
  expect valve.needs_order(:shut)
  valve.order(:shut)
  expect not valve.is_confirmed(:shut)
}

test "a doubted valve needs an order, and then a report" {
  var valve = ValveState {}
  valve.doubt()
  valve.report(:shut)
  expect valve.needs_order(:shut)
  valve.order(:shut)
  valve.report(:shut)
  expect valve.is_confirmed(:shut)
}

test "a valve strays when it leaves its place, and not on its way there" {
  var valve = ValveState {}
  valve.report(:shut)
  expect valve.would_stray(each(Position.open, Position.unknown)) and not valve.would_stray(:shut)
  valve.order(:open)
  expect not valve.would_stray(each(Position.all))
}
