test "a route that's just one vat has no pipe, and each of the vat's valves is a branch" {
  joints = [(0, 1), (1, 2), (2, 3), (3, 0)].map(((a, b)) => Valve { a, b })
  layout = Layout.new([:vat(9), :suction_pipe, :pump, :delivery_pipe], joints)
  route = only(layout, 0)
  expect route.places == [0] and route.pipes().is_empty() and route.pump is none
  expect route.valves.is_empty() and route.branches == [0, 3]
}
