import ../phonetree { Tree }
import ./helpers { check_in, holders, id, minute, miss, plan, tree_of, tree_with_caller }

// Household 1 has been calling 2 since minute 0.
fn tree_with_one_call() -> Tree {
  var tree = tree_with_caller()
  expect plan(edit tree) == "1 calls 2"
  tree
}

test "an unanswered call is tried again after a while, and then needs a knock" {
  var tree = tree_with_one_call()
  miss(edit tree, 2, :no_answer, 1, 1)
  expect plan(edit tree, 10) == ""
  expect holders(tree) == "2:coordinator" and not tree.unreached()[0].needs_knock
  expect plan(edit tree, 11) == "1 calls 2"

  miss(edit tree, 2, :no_answer, 1, 12)
  expect plan(edit tree, 60) == ""
  expect tree.unreached() is [row] and row.needs_knock and row.failed_calls == 2
}

test "a dead line needs a knock at once" {
  var tree = tree_with_one_call()
  miss(edit tree, 2, :dead_line, 1)
  expect tree.unreached()[0].needs_knock
}

test "those who haven't been tried come before a second try" {
  var tree = tree_of(7)
  check_in(edit tree, [1])
  _ = plan(edit tree)
  for number in 2..=4 { miss(edit tree, number, :no_answer, 1) }
  expect plan(edit tree, 10) == "1 calls 5 6 7"
}

test "a miss earns the caller more time" {
  var tree = tree_of(3)
  check_in(edit tree, [1])
  _ = plan(edit tree)
  miss(edit tree, 2, :dead_line, 1, 15)
  expect plan(edit tree, 34) == ""
}

test "only the holder's miss counts, and only once" {
  var tree = tree_with_one_call()
  expect tree.report_miss(id(2), :no_answer, :coordinator, minute(0)) fails :not_theirs
  miss(edit tree, 2, :no_answer, 1)
  expect miss(edit tree, 2, :no_answer, 1) fails :not_theirs
  expect miss(edit tree, 3, :no_answer, 1) fails :unknown_household(id(3))
  expect tree.report_miss(id(1), :no_answer, :coordinator, minute(0)) fails :not_theirs

  tree.report_miss(id(2), :no_answer, :coordinator, minute(5))
  expect tree.unreached()[0].failed_calls == 2
}

test "a miss that's dated far ahead puts off the next call only for the usual wait" {
  var tree = tree_with_one_call()
  miss(edit tree, 2, :no_answer, 1, 1_000_000)
  expect plan(edit tree, 1) == "" and plan(edit tree, 10) == ""
  expect plan(edit tree, 11) == "1 calls 2"
}
