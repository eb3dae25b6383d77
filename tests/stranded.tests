import ../households { Household }
import ../streets { StreetId }
import ./helpers {
  check_in, early, enlist_walker, household, miss, one_door, phoneless, plan, stranded, tree_of,
}

test "a household that only waits for a busy volunteer isn't stranded" {
  var tree = tree_of(6, one_door)
  expect stranded(tree) == [1, 2, 3, 4, 5, 6]
  for number in [7, 8] { tree.sign_up(phoneless(number)) }
  enlist_walker(edit tree, 1)
  expect plan(edit tree) == "1 visits 7 by 10 9 8 7"
  expect stranded(tree).is_empty()
}

test "a household is stranded if no caller can talk to it and no walker can get there" {
  var tree = tree_of(2)
  tree.sign_up(phoneless(3))
  tree.sign_up(Household { ..household(4), languages: ["vi"] })
  check_in(edit tree, [1])
  expect stranded(tree) == [3, 4]
  enlist_walker(edit tree, 1, 200)
  expect stranded(tree) == [4]
  tree.close_street(StreetId(1))
  expect stranded(tree) == [3, 4]
}

test "an empty home that asked to go first can't keep a walker from the others for good" {
  var tree = tree_of(1, one_door)
  tree.sign_up(Household { ..early(2), has_phone: false })
  tree.sign_up(phoneless(3))
  enlist_walker(edit tree, 1)
  for at in [0, 60, 120] {
    expect stranded(tree).is_empty()
    expect plan(edit tree, at) == "1 visits 2 by 1"
    miss(edit tree, 2, :nobody_home, 1, at)
    expect plan(edit tree, at) == ""
  }

  expect plan(edit tree, 180) == "1 visits 3 by 1 2"
  expect stranded(tree) == [2]
}
