test "a change of liquid needs a rinse, unless that change is listed as harmless" {
  var residues = Residues(3, :clean, [HarmlessChange { earlier: 1, later: 2 }])
  residues.set([1], :left_by(1))
  residues.set([2], :left_by(2))
  expect not residues.would_taint([0, 1], each(1, 2)) and residues.would_taint([0, 1], 3)
  expect residues.would_taint([2], 1) and not residues.would_taint([0], 3)
}

test "a pipe whose contents aren't known needs a rinse for anything" {
  expect Residues(1, :unknown, []).would_taint([0], 0)
}
