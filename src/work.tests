test "each giant clears its own side, and the work takes both sides and the stump" {
  first = each(Giant.all)
  var work = Work.new()
  work.clear_side(first)
  expect Giant.all.filter(giant => work.is_cleared_by(giant)) == [first]
  expect not Work { ..work, is_stump_out: true }.is_all_done()
  work.clear_side(first.rival())
  expect not work.is_all_done() and Work { ..work, is_stump_out: true }.is_all_done()
}
