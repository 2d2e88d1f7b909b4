test "SCAR becomes CARE and then AREA" {
  var tube = Tube([Move { shed: 0, word: "SCAR" }])
  tube.hold('E')
  tube.rebuild(Move { shed: 1, word: "CARE" })
  tube.hold('A')
  tube.rebuild(Move { shed: 1, word: "AREA" })
  expect tube.word() == "AREA" and tube.loose == ""
}

test "a move needs all of the loose stones, and no others" {
  var tube = Tube([Move { shed: 0, word: "SCAR" }])
  area = Move { shed: 2, word: "AREA" }
  tube.hold('E')
  expect not tube.is_ready_for(area)
  tube.hold('A')
  tube.hold('S')
  expect not tube.is_ready_for(area)
  tube.keep_loose(2)
  expect tube.is_ready_for(area)
}
