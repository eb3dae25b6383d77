import ../households { Household, Offer }
import ../phonetree { Tree }
import ../policy { Policy }
import ../streets { PlaceId, Route, StreetId }
import ./helpers {
  check_in, early, enlist_walker, expect_empty_plans, household, id, lane, miss, one_door,
  phoneless, plan, stranded, tree_of,
}
import ../tasks { Door, Round }

test "a household that only waits for a busy volunteer isn't stranded" {
  var tree = tree_of(6, one_door)
  expect stranded(tree) == [1, 2, 3, 4, 5, 6]
  for number in [7, 8] { tree.sign_up(phoneless(number)) }
  enlist_walker(edit tree, 1)
  expect plan(edit tree) == "1 visits 7 by 10 9 8 7"
  expect stranded(tree).is_empty()
}

test "a household is stranded if no caller can talk to it and no walker can get there" {
  var tree = tree_of(2)
  tree.sign_up(phoneless(3))
  tree.sign_up(Household { ..household(4), languages: ["vi"] })
  check_in(edit tree, [1])
  expect stranded(tree) == [3, 4]
  enlist_walker(edit tree, 1, 200)
  expect stranded(tree) == [4]
  tree.close_street(StreetId(1))
  expect stranded(tree) == [3, 4]
}

test "an empty home that asked to go first can't keep a walker from the others for good" {
  var tree = tree_of(1, one_door)
  tree.sign_up(Household { ..early(2), has_phone: false })
  tree.sign_up(phoneless(3))
  enlist_walker(edit tree, 1)
  for at in [0, 60, 120] {
    expect stranded(tree).is_empty()
    expect plan(edit tree, at) == "1 visits 2 by 1"
    miss(edit tree, 2, :nobody_home, 1, at)
    expect plan(edit tree, at) == ""
  }

  expect plan(edit tree, 180) == "1 visits 3 by 1 2"
  expect stranded(tree) == [2]
}

test "a home that's on no street is stranded until a walker lives at the same place" {
  var tree = Tree.new(lane(), Policy {})
  tree.sign_up(Household { ..household(1), place: PlaceId(0) })
  enlist_walker(edit tree, 1, 700)
  tree.sign_up(Household { ..phoneless(2), place: PlaceId(7) })
  expect_empty_plans(edit tree, [0])
  expect stranded(tree) == [2]

  tree.sign_up(Household { ..household(3), place: PlaceId(7) })
  enlist_walker(edit tree, 3, 700)
  tree.close_street(StreetId(1))
  expect plan(edit tree) == "3 visits 2 by "
  no_walk = Route { legs: [], meters: 0 }
  door = Door { household: id(2), route: no_walk, way_home: no_walk }
  expect tree.task_of(id(3)) == :visit(Round { from: id(3), doors: [door], meters: 0 })
  expect stranded(tree).is_empty()
}

test "a dead line is never called again, even by a new caller" {
  var tree = Tree.new(lane(), Policy {})
  tree.sign_up(Household { ..household(1), place: PlaceId(0) })
  tree.sign_up(Household { ..household(2), place: PlaceId(1) })
  check_in(edit tree, [1])
  expect plan(edit tree) == "1 calls 2"
  miss(edit tree, 2, :dead_line, 1, 1)
  expect_empty_plans(edit tree, [1, 600])
  expect stranded(tree) == [2]

  // Its household can still become a caller.
  tree.report_offer(id(1), Offer {})
  check_in(edit tree, [2], 601)
  tree.sign_up(Household { ..household(3), place: PlaceId(1) })
  expect plan(edit tree, 601) == "2 calls 3"
}
