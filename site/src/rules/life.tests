const area = Move { shed: 2, word: "AREA" }
const rear = Move { shed: 1, word: "REAR" }

test "every case counts as worn, even the first" {
  var life = Life("SCAR")
  life.wear(Move { shed: 1, word: "CARE" })
  life.wear(Move { shed: 1, word: "AREA" })
  expect life.has_worn("SCAR") and life.has_worn("CARE") and not life.has_worn("SCARE")
}

test "new words feed the larva, and a word that it has worn doesn't" {
  var life = Life("REAR")
  life.wear(area)
  expect life.growth == 2
  life.wear(rear)
  expect life.word() == "REAR" and life.growth == 2
}

test "a word that hatches the larva lacks no weight, and nothing is safer" {
  army = Move { shed: 2, word: "ARMY" }
  ark = Move { shed: 2, word: "ARK" }
  life = Life { ..Life("SCAR"), growth: 46 }
  expect [4, 5, 6, 9].map(demand => life.shortfall(ark, demand)) == [0, 0, 1, 4]
  expect life.shortfall(area, 9) == 0
  expect life.is_safer(area, ark) and not life.is_safer(ark, area)
  expect not life.is_safer(army, area) and not life.is_safer(ark, ark)
}
