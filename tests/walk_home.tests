// A visitor's walk back from the door.

import ../households { Household, Offer, Source }
import ../phonetree { Plan, Tree }
import ../policy { Policy }
import ../streets { PlaceId, Route, StreetId, Stretch }
import ./helpers {
  check_in, early, empty_plan, enlist_walker, expect_empty_plans, holders, household, id,
  loop_streets, minute, miss, neighbor, one_door, phoneless, plan, report, see, stranded, stretch,
  warning, with_warning,
}

// Places 0, 1 and 2 make a triangle, and place 3 is next door to 0.
fn triangle() -> List<Stretch> {
  [stretch(1, 0, 1, 600), stretch(2, 1, 2, 500), stretch(3, 2, 0, 400), stretch(4, 0, 3, 20)]
}

// Household 1 lives at place 0, and was sent to 2's door at minute 0. Household 3 is next.
fn tree_with_early_visit(
  streets: List<Stretch> = triangle(),
  max_meters: u32 = 700,
  door: Int = 1,
) -> Tree {
  var tree = Tree.new(streets, if door == 0 { one_door } else { Policy {} })
  tree.sign_up(Household { ..household(1), place: PlaceId(0) })
  tree.sign_up(Household { ..phoneless(2), place: PlaceId(door), is_early: true })
  tree.sign_up(phoneless(3))
  enlist_walker(edit tree, 1, max_meters)
  expect plan(edit tree) == if door == 0 { "1 visits 2 by " } else { "1 visits 2 by 1" }
  tree
}

test "a visitor gets the next door once they're home, and isn't found silent on the way" {
  var tree = tree_with_early_visit([stretch(1, 0, 1, 1500), stretch(4, 0, 3, 20)], 1500)
  see(edit tree, 2, 25)
  expect_empty_plans(edit tree, [25, 46])
  expect tree.plan(minute(50) - 1s) == empty_plan
  expect holders(tree) == "3:coordinator" and stranded(tree).is_empty()
  expect plan(edit tree, 50) == "1 visits 3 by 4"
}

test "a miss starts the walk home too, which is timed from the next plan whatever its date" {
  var tree = tree_with_early_visit()
  miss(edit tree, 2, :nobody_home, 1, each(3, 1_000_000))
  expect_empty_plans(edit tree, [10])
  tree.close_street(StreetId(2))
  expect_empty_plans(edit tree, [11, 19])
  tree.close_street(StreetId(1))
  expect plan(edit tree, 20) == "1 visits 3 by 4"
}

test "a visitor whose door is answered for is told so, and gets no early call until they're home" {
  var tree = tree_with_early_visit()
  report(edit tree, 2, :safe, :visit(:coordinator), 4)
  expect plan(edit tree, 4) == "1 stops"
  tree.sign_up(Household { ..early(4), place: PlaceId(0) })
  expect_empty_plans(edit tree, [5, 13])
  expect stranded(tree).is_empty()
  expect plan(edit tree, 14) == "1 calls 4"
}

test "a route of no length holds nobody up" {
  var tree = tree_with_early_visit(door: 0)
  see(edit tree, 2, 2)
  expect plan(edit tree, 2) == "1 visits 3 by 4"
}

test "someone who is free gets the work, though the one who's walking home lives nearer" {
  var tree = tree_with_early_visit()
  tree.sign_up(Household { ..household(4), place: PlaceId(2) })
  enlist_walker(edit tree, 4)
  see(edit tree, 2, 10)
  expect plan(edit tree, 10) == "4 visits 3 by 3 4"
}

test "a later answer for the same door doesn't start the walk again" {
  var tree = tree_with_early_visit()
  miss(edit tree, 2, :nobody_home, 1, 10)
  expect_empty_plans(edit tree, [10])
  report(edit tree, 2, :safe, each(Source.own_message, :visit(neighbor(1))), 15)
  expect_empty_plans(edit tree, [15])
  expect plan(edit tree, 20) == "1 visits 3 by 4"
}

test "a visitor whom a plan has already stopped has no walk home" {
  var tree = tree_with_early_visit()
  tree.close_street(StreetId(1))
  expect miss(edit tree, 2, :nobody_home, 1, 5) fails :not_theirs
  tree.report_miss(id(2), :nobody_home, :coordinator, minute(5))
  check_in(edit tree, [3])
  expect plan(edit tree, 5) == "1 stops"

  see(edit tree, 2, 6)
  tree.sign_up(household(4))
  expect plan(edit tree, 6) == "1 calls 4"
}

test "a walk that was timed by a clock that was ahead still comes to an end" {
  var tree = tree_with_early_visit()
  see(edit tree, 2, 10)
  expect_empty_plans(edit tree, [1_000_000, 11, 20])
  expect plan(edit tree, 21) == "1 visits 3 by 4"
}

// The way home around the triangle, which is farther than household 1 offered to walk.
const detour = Route { legs: [stretch(2, 1, 2, 500), stretch(3, 2, 0, 400)], meters: 900 }

// Household 1 was sent home by the detour at minute 11.
fn tree_with_detour() -> Tree {
  var tree = tree_with_early_visit()
  see(edit tree, 2, 10)
  expect_empty_plans(edit tree, [10])
  tree.close_street(StreetId(1))
  expect tree.plan(minute(11)) == with_warning(empty_plan, [1], detour)
  expect_empty_plans(edit tree, [12])
  tree
}

test "a visitor whose way home closes is warned once, and is timed afresh on the new way" {
  var tree = tree_with_detour()
  expect_empty_plans(edit tree, [25])
  expect plan(edit tree, 26) == "1 visits 3 by 4"
}

test "so is one whose way closed just before they reported" {
  var tree = tree_with_early_visit()
  tree.close_street(StreetId(1))
  see(edit tree, 2, 10)
  expect tree.plan(minute(10)) == with_warning(empty_plan, [1], detour)
  expect_empty_plans(edit tree, [24])
  expect plan(edit tree, 25) == "1 visits 3 by 4"
}

const first_offer = Offer { will_call: true, will_visit: true, max_meters: 700 }

test "a visitor with no way home is neither a caller nor a walker until they offer again" {
  var tree = tree_with_detour()
  tree.close_street(StreetId(3))
  expect tree.plan(minute(15)) == with_warning(empty_plan, [3], none)
  expect stranded(tree) == [3] and tree.answer_of(id(1))?.condition == :safe
  expect_empty_plans(edit tree, [16])

  tree.open_street(StreetId(3))
  check_in(edit tree, [1], 30)
  if each(false, true) { tree.sign_up(household(4)) }
  expect_empty_plans(edit tree, [30])
  expect tree.unreached().all(row => row.is_stranded)

  tree.report_offer(id(1), first_offer)
  expect plan(edit tree, 40) == "1 visits 3 by 4"
}

test "a visitor who withdraws is still warned, and a new offer doesn't shorten their walk" {
  var tree = tree_with_early_visit()
  see(edit tree, 2, 10)
  expect_empty_plans(edit tree, [10])
  tree.report_offer(id(1), Offer {})
  tree.close_street(StreetId(1))
  expect tree.plan(minute(11)) == with_warning(empty_plan, [1], detour) and stranded(tree) == [3]
  tree.report_offer(id(1), first_offer)
  expect_empty_plans(edit tree, [12])
  expect plan(edit tree, 26) == "1 visits 3 by 4"
}

test "a visitor who needs help is still warned" {
  var tree = tree_with_early_visit()
  see(edit tree, 2, 10)
  report(edit tree, 1, :needs_help, :own_message, 10)
  tree.close_street(StreetId(1))
  expect tree.plan(minute(10)) == with_warning(empty_plan, [1], detour)
}

test "a warning names each closed street once, in walking order" {
  // The detour is by streets 9, 5, 9 again, 6 and 7.
  legs = [(9, 1, 4), (5, 4, 5), (9, 5, 6), (6, 6, 7), (7, 7, 0), (1, 0, 1)]
  var tree = tree_with_early_visit(legs.map(((street, from, to)) => stretch(street, from, to, 100)))
  see(edit tree, 2, 10)
  tree.close_street(StreetId(1))
  _ = plan(edit tree, 10)
  for street in [5, 7, 9] { tree.close_street(StreetId(street)) }
  expect tree.plan(minute(11)) == with_warning(empty_plan, [9, 5, 7], none)
}

test "a new way home that has no length holds nobody up" {
  var tree = Tree.new([stretch(1, 1, 2, 600), stretch(2, 1, 2, 0)], Policy {})
  for home in [household(1), phoneless(2), household(3)] { tree.sign_up(home) }
  enlist_walker(edit tree, 1)
  tree.close_street(StreetId(2))
  expect plan(edit tree) == "1 visits 2 by 1"

  see(edit tree, 2, 10)
  tree.open_street(StreetId(2))
  tree.close_street(StreetId(1))
  wanted = warning(1, [1], Route { legs: [stretch(2, 2, 1, 0)], meters: 0 })
  expect tree.plan(minute(10)).warnings == [wanted] and holders(tree) == "3:1"
}

test "warnings go by the volunteers' numbers, and not by who signed up or set out first" {
  var tree = Tree.new(loop_streets(), Policy {})
  for (walker, door, place, wanted) in [
    (9, 2, 1, "9 visits 2 by 1"),
    (1, 3, 3, "1 visits 3 by 4"),
  ] {
    tree.sign_up(Household { ..household(walker), place: PlaceId(0) })
    enlist_walker(edit tree, walker, 700)
    tree.sign_up(Household { ..phoneless(door), place: PlaceId(place) })
    expect plan(edit tree) == wanted
  }

  report(edit tree, 2, :safe, :visit(neighbor(9)), 10)
  report(edit tree, 3, :safe, :visit(neighbor(1)), 10)
  expect_empty_plans(edit tree, [10])
  for street in [1, 4] { tree.close_street(StreetId(street)) }
  expect tree.plan(minute(11))
    == Plan { ..empty_plan, warnings: [warning(1, [4], none), warning(9, [1], none)] }
  expect_empty_plans(edit tree, [12])
}
