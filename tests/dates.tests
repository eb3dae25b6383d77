// Misses whose dates are wrong, or out of order.

import ../phonetree { Tree }
import ./helpers { enlist_walker, id, minute, miss, plan, tree_of, tree_with_walker }

// Household 1 was sent to knock for 2 at minute 0.
fn tree_with_one_knock() -> Tree {
  var tree = tree_with_walker()
  expect plan(edit tree) == "1 visits 2 by 1"
  tree
}

test "after a knock that's dated ahead, the hour's wait starts at the next plan" {
  var tree = tree_with_one_knock()
  miss(edit tree, 2, :nobody_home, 1, each(65, 30, 1_000_000))
  expect plan(edit tree, 5) == ""
  expect plan(edit tree, 64) == ""
  expect plan(edit tree, 65) == "1 visits 2 by 1"
}

test "after a knock that's dated before its visitor was sent, the wait starts when they were" {
  var tree = tree_with_one_knock()
  miss(edit tree, 2, :nobody_home, 1, each(-55, -1, -1_000_000))
  expect plan(edit tree, 5) == ""
  expect plan(edit tree, 59) == ""
  expect plan(edit tree, 60) == "1 visits 2 by 1"
}

test "after a knock that's only reported late, the wait starts at its date" {
  var tree = tree_with_one_knock()
  expect plan(edit tree, 20) == ""
  miss(edit tree, 2, :nobody_home, 1, 5)
  expect plan(edit tree, 20) == ""
  expect plan(edit tree, 64) == ""
  expect plan(edit tree, 65) == "1 visits 2 by 1"
}

test "word of an older knock doesn't cut a wait short" {
  var tree = tree_with_one_knock()
  miss(edit tree, 2, :nobody_home, 1, 5)
  tree.report_miss(id(2), :nobody_home, :coordinator, minute(-60))
  expect plan(edit tree, 5) == ""
  expect plan(edit tree, 64) == ""
  expect plan(edit tree, 65) == "1 visits 2 by 1"
}

test "a call that's dated ahead doesn't get a later no answer at the door refused" {
  var tree = tree_of(2)
  enlist_walker(edit tree, 1)
  expect plan(edit tree) == "1 calls 2"
  miss(edit tree, 2, :dead_line, 1, each(61, 1_000_000))
  expect plan(edit tree, 1) == "1 visits 2 by 1"
  miss(edit tree, 2, :no_answer, 1, 8)
  expect tree.unreached()[0].failed_visits == 1
}
