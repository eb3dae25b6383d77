import ../households { Household }
import ./helpers { check_in, early, holders, household, plan, tree_of }

test "early households are called first, and head the coordinator's list" {
  var tree = tree_of(4)
  for number in [5, 6] { tree.sign_up(early(number)) }
  expect tree.unreached().map(row => row.is_early) == [true, true, false, false, false, false]

  check_in(edit tree, [1])
  expect plan(edit tree) == "1 calls 5 6 2"
}

test "each caller starts with an early household, while there are any" {
  var tree = tree_of(4)
  for number in [5, 6] { tree.sign_up(early(number)) }
  check_in(edit tree, [1, 2])
  expect plan(edit tree) == "1 calls 5 3; 2 calls 6 4"
}

test "an early household pushes an ordinary one off a full list, which a free caller then takes" {
  var tree = tree_of(4)
  tree.sign_up(Household { ..household(5), languages: ["en", "es"] })
  check_in(edit tree, [5])
  expect plan(edit tree) == "5 calls 1 2 3"

  tree.sign_up(Household { ..early(6), languages: ["es"] })
  check_in(edit tree, [4])
  expect plan(edit tree) == "5 calls 6 1 2; 4 calls 3"
}

test "an early household goes to a free caller rather than a busy one" {
  var tree = tree_of(3)
  check_in(edit tree, [1])
  _ = plan(edit tree)
  check_in(edit tree, [2])
  _ = plan(edit tree)
  tree.sign_up(early(4))
  expect plan(edit tree) == "2 calls 4"
}

test "one early household never pushes off another" {
  var tree = tree_of(1)
  for number in 2..=5 { tree.sign_up(early(number)) }
  check_in(edit tree, [1])
  _ = plan(edit tree)
  expect holders(tree) == "2:1 3:1 4:1 5:coordinator"
  expect plan(edit tree) == ""
}
