import ../phonetree { Tree }
import ../streets { PlaceId, StreetId }
import ./helpers { holders, plan, tree_with_walker }

// Household 1 is on its way to 3, by streets 1 and 2.
fn tree_with_long_visit(max_meters: u32 = 1000) -> Tree {
  var tree = tree_with_walker(door: 3, max_meters: max_meters)
  expect plan(edit tree) == "1 visits 3 by 1 2"
  tree
}

test "a visitor whose street closes is sent the other way" {
  var tree = tree_with_long_visit()
  tree.close_street(StreetId(each(1, 2)))
  expect holders(tree) == "3:coordinator"
  expect plan(edit tree) == "1 visits 3 by 10 9 8 7 6 5 4 3"
}

test "a visitor is stopped if the other way is farther than they offered" {
  var tree = tree_with_long_visit(799)
  tree.close_street(StreetId(2))
  expect plan(edit tree) == "1 stops"
}

test "a home that's cut off stays with the coordinator until a street opens" {
  var tree = tree_with_long_visit()
  for street in [2, 3] { tree.close_street(StreetId(street)) }
  expect plan(edit tree) == "1 stops" and holders(tree) == "3:coordinator"
  tree.open_street(StreetId(2))
  expect plan(edit tree) == "1 visits 3 by 1 2"
}

test "closing another street, even twice, doesn't disturb a visitor" {
  var tree = tree_with_long_visit()
  for _ in 0..2 { tree.close_street(StreetId(5)) }
  expect plan(edit tree) == "" and holders(tree) == "3:1"
}

test "a mistaken street is refused, so that nobody thinks it was closed" {
  var tree = tree_with_long_visit()
  expect tree.close_street(StreetId(11)) fails :unknown_street
  expect tree.open_street(StreetId(11)) fails :unknown_street
}

test "a visitor whose way back has closed can be given another" {
  var tree = tree_with_long_visit()
  tree.close_street(StreetId(1))
  expect tree.route(PlaceId(3), PlaceId(1))?.meters == 800
  tree.close_street(StreetId(10))
  expect tree.route(PlaceId(3), PlaceId(1)) is none
}
