import ./streets { PlaceId, Stretch }

// Household n lives at place n, on a straight road on which street n leads to the next place.
fn along(from: Int, to: Int) -> Route {
  legs = List.filled_by(to - from, at => Stretch {
    street: StreetId(from + at),
    from: PlaceId(from + at),
    to: PlaceId(from + at + 1),
    meters: 100,
  })

  Route { legs, meters: 100 * (to - from) }
}

// Returns what's left of household 0's round of 1, 2 and 3, if it goes through these places.
fn round_through(places: [Int]) -> Task {
  doors = List.filled_by(places.size - 1, at => Door {
    household: HouseholdId(places[at + 1]),
    route: along(places[at], places[at + 1]),
    way_home: along(0, places[at + 1]).reversed(),
  })

  :visit(Round { from: HouseholdId(places[0]), doors, meters: 600 })
}

fn whole_round() -> Task { round_through([0, 1, 2, 3]) }

test "a visitor's own report on the first door puts its route behind them" {
  expect whole_round().without(HouseholdId(1), true) == round_through([1, 2, 3])
}

test "a first door that someone else answers for is walked past" {
  expect whole_round().without(HouseholdId(1), false) == round_through([0, 2, 3])
}

test "so is a later door, whoever reports on it" {
  expect whole_round().without(HouseholdId(2), each(true, false)) == round_through([0, 1, 3])
}

test "the last door's route is dropped" {
  expect whole_round().without(HouseholdId(3), each(true, false)) == round_through([0, 1, 2])
}

test "a round ends with its only door, and loses nothing for a household that it doesn't have" {
  is_own_report = each(true, false)
  expect round_through([1, 3]).without(HouseholdId(3), is_own_report) == :nothing
  expect whole_round().without(HouseholdId(4), is_own_report) == whole_round()
}
