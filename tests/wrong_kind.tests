// Misses whose kind doesn't fit the task of the volunteer who reports them.

import ../households { Miss }
import ../phonetree { Tree }
import ./helpers { enlist_walker, holders, id, minute, miss, one_door, phoneless, plan, tree_of }

// Returns the failed calls and the failed knocks of the first unreached household.
fn failures(tree: Tree) -> (Int, Int) {
  row = tree.unreached()[0]
  (row.failed_calls, row.failed_visits)
}

test "no answer at a door is a failed knock, so the visitor goes on to the next home" {
  var tree = tree_of(1, one_door)
  for number in [2, 3] { tree.sign_up(phoneless(number)) }
  enlist_walker(edit tree, 1)
  for at in [0, 65, 130] {
    expect plan(edit tree, at) == "1 visits 2 by 1"
    miss(edit tree, 2, :no_answer, 1, at + 2)
    expect plan(edit tree, at + 2) == ""
    expect plan(edit tree, at + 4) == "1 visits 3 by 1 2"
    miss(edit tree, 3, :no_answer, 1, at + 5)
    expect plan(edit tree, at + 5) == ""
  }

  expect failures(tree) == (0, 3) and tree.unreached().all(row => row.is_stranded)
}

test "nobody home on the phone is a failed call, and two of them lead to a knock" {
  var tree = tree_of(2)
  enlist_walker(edit tree, 1)
  expect plan(edit tree) == "1 calls 2"
  miss(edit tree, 2, :nobody_home, 1)
  expect plan(edit tree, 9) == ""
  expect plan(edit tree, 10) == "1 calls 2"
  miss(edit tree, 2, :nobody_home, 1, 10)
  expect failures(tree) == (2, 0)
  expect plan(edit tree, 10) == "1 visits 2 by 1"
}

test "a dead line isn't a knock, so its visitor keeps the visit and earns no time" {
  var tree = tree_of(1)
  tree.sign_up(phoneless(2))
  enlist_walker(edit tree, 1)
  expect plan(edit tree) == "1 visits 2 by 1"
  expect miss(edit tree, 2, :dead_line, 1, 20) fails :not_a_knock
  expect plan(edit tree, 20) == "" and holders(tree) == "2:1" and failures(tree) == (0, 0)
  expect plan(edit tree, 24) == "1 stops" and tree.unreached()[0].is_stranded
}

test "a failed call that's reported again isn't taken for the knock that it led to" {
  var tree = tree_of(2)
  enlist_walker(edit tree, 1)
  for at in [0, 10] {
    _ = plan(edit tree, at)
    miss(edit tree, 2, :no_answer, 1, at)
  }

  expect plan(edit tree, 10) == "1 visits 2 by 1"
  expect miss(edit tree, 2, :no_answer, 1, each(0, 10)) fails :not_a_knock
  expect holders(tree) == "2:1" and failures(tree) == (2, 0)
  miss(edit tree, 2, :no_answer, 1, 11)
  expect failures(tree) == (2, 1)
}

test "the coordinator has no task, so their miss is of the kind that they say" {
  var tree = tree_of(1)
  (kind, wanted) =
    each((Miss.no_answer, (1, 0)), (Miss.dead_line, (1, 0)), (Miss.nobody_home, (0, 1)))
  tree.report_miss(id(1), kind, :coordinator, minute(0))
  expect failures(tree) == wanted
}
