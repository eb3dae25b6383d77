// The way home that a visitor was sent, which isn't always that of the door where they stop.

import ../households { Answer, Household }
import ../phonetree { Tree }
import ../policy { Policy }
import ../streets { PlaceId, Route, StreetId }
import ./helpers {
  check_in, empty_plan, enlist_walker, expect_empty_plans, household, id, minute, neighbor,
  phoneless, plan, report, round_of, see, see_quietly, stop_plan, stretch, tree_halfway,
  with_warning,
}

// The two ways home from the far corner of the block.
const way_back = Route { legs: [stretch(2, 2, 1, 300), stretch(1, 1, 0, 200)], meters: 500 }
const way_on = Route { legs: [stretch(3, 2, 3, 200), stretch(4, 3, 0, 300)], meters: 500 }

// At minute 0, household 1 was sent to 2 and 3 at that corner, and then on around the block.
fn tree_with_block() -> Tree {
  var tree = Tree.new(way_back.reversed().legs + way_on.legs, Policy {})
  tree.sign_up(Household { ..household(1), place: PlaceId(0) })
  for number in [2, 3] {
    tree.sign_up(Household { ..phoneless(number), place: PlaceId(2) })
  }

  enlist_walker(edit tree, 1, 700)
  expect plan(edit tree) == "1 visits 2 by 1 2, 3 by "
  expect round_of(tree).doors.map(door => door.way_home) == [way_back, way_on]
  tree
}

// At minute 9, household 1 saw the building. The last door to be crossed off was 2's.
fn tree_after_building() -> Tree {
  var tree = tree_with_block()
  answer = Answer { condition: :safe, source: :visit(neighbor(1)), at: minute(9) }
  expect tree.report_building(id(3), answer) == [id(3), id(2)]
  expect_empty_plans(edit tree, [9])
  tree
}

test "a closure on the sent way brings a warning, and then only its route is watched" {
  var tree = tree_after_building()
  tree.close_street(StreetId(4))
  expect tree.plan(minute(10)) == with_warning(empty_plan, [4], way_back)
  tree.close_street(StreetId(3))
  expect_empty_plans(edit tree, [11])
}

test "so does one on the door's own way home" {
  var tree = tree_after_building()
  tree.close_street(StreetId(1))
  expect tree.plan(minute(10)) == with_warning(empty_plan, [1], way_on)
}

test "a warning names the sent way's closed streets first" {
  var tree = tree_after_building()
  for street in 1..=4 { tree.close_street(StreetId(street)) }
  expect tree.plan(minute(10)) == with_warning(empty_plan, [3, 4, 2, 1], none)
}

test "a closure on the sent way that calls a round off brings a warning too" {
  var tree = tree_with_block()
  see_quietly(edit tree, 2, 9)
  tree.close_street(StreetId(4))
  expect tree.plan(minute(10)) == with_warning(stop_plan, [4], way_back)
}

// On the loop, the way home from 4's door.
const way_from_4 = Route { legs: [stretch(2, 2, 1, 100), stretch(1, 1, 0, 500)], meters: 600 }

test "a visitor who is stopped short of the last door is warned of its way home" {
  var tree = tree_halfway()
  see_quietly(edit tree, 4, 13)
  tree.close_street(StreetId(4))
  expect tree.plan(minute(14)) == with_warning(stop_plan, [4], way_from_4)
}

test "so is one whose last two reports cross" {
  var tree = tree_halfway()
  see_quietly(edit tree, 3, 17)
  report(edit tree, 4, :safe, :visit(neighbor(1)), 13)
  expect_empty_plans(edit tree, [17])
  tree.close_street(StreetId(4))
  expect tree.plan(minute(18)) == with_warning(empty_plan, [4], way_from_4)
}

test "a street that closed before they started home is named once they do" {
  var tree = tree_halfway()
  see_quietly(edit tree, 3, 17)
  tree.close_street(StreetId(4))
  expect_empty_plans(edit tree, [18])
  see(edit tree, 4, 21)
  expect tree.plan(minute(21)) == with_warning(empty_plan, [4], way_from_4)
}

test "sending what's left of a round replaces the sent way" {
  var tree = tree_halfway()
  check_in(edit tree, [3], 11)
  expect plan(edit tree, 11) == "1 visits 4 by 2"
  see_quietly(edit tree, 4, 13)
  tree.close_street(StreetId(4))
  expect_empty_plans(edit tree, [14])
}

test "the sent way is only watched until the walk home is up" {
  var tree = tree_after_building()
  tree.close_street(StreetId(4))
  expect tree.plan(minute(9) + 500s) == empty_plan
}
