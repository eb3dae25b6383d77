// Calls and knocks that fail.

import ../households { Miss }
import ../phonetree { Tree }
import ../streets { StreetId }
import ./helpers {
  check_in, enlist_walker, holders, id, minute, miss, one_door, phoneless, plan, tree_of,
  tree_with_caller, tree_with_walker,
}

// Household 1 has been calling 2 since minute 0.
fn tree_with_one_call() -> Tree {
  var tree = tree_with_caller()
  expect plan(edit tree) == "1 calls 2"
  tree
}

// Household 1 was sent to knock for 2 at minute 0.
fn tree_with_one_knock() -> Tree {
  var tree = tree_with_walker()
  expect plan(edit tree) == "1 visits 2 by 1"
  tree
}

// Returns the failed calls and the failed knocks of the first unreached household.
fn failures(tree: Tree) -> (Int, Int) {
  row = tree.unreached()[0]
  (row.failed_calls, row.failed_visits)
}

test "an unanswered call is tried again after a while, and then needs a knock" {
  var tree = tree_with_one_call()
  miss(edit tree, 2, :no_answer, 1, 1)
  expect plan(edit tree, 10) == ""
  expect holders(tree) == "2:coordinator" and not tree.unreached()[0].needs_knock
  expect plan(edit tree, 11) == "1 calls 2"

  miss(edit tree, 2, :no_answer, 1, 12)
  expect plan(edit tree, 60) == ""
  expect tree.unreached() is [row] and row.needs_knock and row.failed_calls == 2
}

test "a dead line needs a knock at once" {
  var tree = tree_with_one_call()
  miss(edit tree, 2, :dead_line, 1)
  expect tree.unreached()[0].needs_knock
}

test "those who haven't been tried come before a second try" {
  var tree = tree_of(7)
  check_in(edit tree, [1])
  _ = plan(edit tree)
  for number in 2..=4 { miss(edit tree, number, :no_answer, 1) }
  expect plan(edit tree, 10) == "1 calls 5 6 7"
}

test "a miss earns the caller more time" {
  var tree = tree_of(3)
  check_in(edit tree, [1])
  _ = plan(edit tree)
  miss(edit tree, 2, :dead_line, 1, 15)
  expect plan(edit tree, 34) == ""
}

test "only the holder's miss counts, and only once" {
  var tree = tree_with_one_call()
  expect tree.report_miss(id(2), :no_answer, :coordinator, minute(0)) fails :not_theirs
  miss(edit tree, 2, :no_answer, 1)
  expect miss(edit tree, 2, :no_answer, 1) fails :not_theirs
  expect miss(edit tree, 3, :no_answer, 1) fails :unknown_household(id(3))
  expect tree.report_miss(id(1), :no_answer, :coordinator, minute(0)) fails :not_theirs

  tree.report_miss(id(2), :no_answer, :coordinator, minute(5))
  expect tree.unreached()[0].failed_calls == 2
}

// ---- Misses whose dates are wrong, or out of order ----

test "a miss that's dated far ahead puts off the next call only for the usual wait" {
  var tree = tree_with_one_call()
  miss(edit tree, 2, :no_answer, 1, 1_000_000)
  expect plan(edit tree, 1) == "" and plan(edit tree, 10) == ""
  expect plan(edit tree, 11) == "1 calls 2"
}

test "after a knock that's dated ahead, the hour's wait starts at the next plan" {
  var tree = tree_with_one_knock()
  miss(edit tree, 2, :nobody_home, 1, each(65, 30, 1_000_000))
  expect plan(edit tree, 5) == ""
  expect plan(edit tree, 64) == ""
  expect plan(edit tree, 65) == "1 visits 2 by 1"
}

test "after a knock that's dated before its visitor was sent, the wait starts when they were" {
  var tree = tree_with_one_knock()
  miss(edit tree, 2, :nobody_home, 1, each(-55, -1, -1_000_000))
  expect plan(edit tree, 5) == ""
  expect plan(edit tree, 59) == ""
  expect plan(edit tree, 60) == "1 visits 2 by 1"
}

test "after a knock that's only reported late, the wait starts at its date" {
  var tree = tree_with_one_knock()
  expect plan(edit tree, 20) == ""
  miss(edit tree, 2, :nobody_home, 1, 5)
  expect plan(edit tree, 20) == ""
  expect plan(edit tree, 64) == ""
  expect plan(edit tree, 65) == "1 visits 2 by 1"
}

test "word of an older knock doesn't cut a wait short" {
  var tree = tree_with_one_knock()
  miss(edit tree, 2, :nobody_home, 1, 5)
  tree.report_miss(id(2), :nobody_home, :coordinator, minute(-60))
  expect plan(edit tree, 5) == ""
  expect plan(edit tree, 64) == ""
  expect plan(edit tree, 65) == "1 visits 2 by 1"
}

test "a call that's dated ahead doesn't get a later no answer at the door refused" {
  var tree = tree_of(2)
  enlist_walker(edit tree, 1)
  expect plan(edit tree) == "1 calls 2"
  miss(edit tree, 2, :dead_line, 1, each(61, 1_000_000))
  expect plan(edit tree, 1) == "1 visits 2 by 1"
  miss(edit tree, 2, :no_answer, 1, 8)
  expect tree.unreached()[0].failed_visits == 1
}

// ---- Misses that are reported again, once their reporter has the household again ----

test "a knock that's reported again isn't another, so its visitor still hears of a closure" {
  var tree = tree_of(1)
  tree.sign_up(phoneless(2))
  enlist_walker(edit tree, 1, 100)
  for at in [0, 65] {
    expect plan(edit tree, at) == "1 visits 2 by 1"
    miss(edit tree, 2, :nobody_home, 1, at + 5)
    expect plan(edit tree, at + 5) == ""
  }

  expect plan(edit tree, 130) == "1 visits 2 by 1"
  expect miss(edit tree, 2, :nobody_home, 1, each(5, 70)) fails :already_counted
  expect holders(tree) == "2:1" and tree.unreached()[0].failed_visits == 2
  tree.close_street(StreetId(1))
  expect plan(edit tree, 131) == "1 stops"
}

test "a caller's nobody home that's reported again isn't the knock that it led to" {
  var tree = tree_of(2)
  enlist_walker(edit tree, 1)
  for at in [0, 10] {
    expect plan(edit tree, at) == "1 calls 2"
    miss(edit tree, 2, :nobody_home, 1, at)
  }

  expect plan(edit tree, 10) == "1 visits 2 by 1"
  expect miss(edit tree, 2, :nobody_home, 1, each(0, 10)) fails :already_counted
  expect holders(tree) == "2:1" and tree.unreached()[0].failed_visits == 0
}

test "the coordinator's miss counts once too" {
  var tree = tree_of(1)
  kind = each(Miss.all)
  tree.report_miss(id(1), kind, :coordinator, minute(0))
  expect tree.report_miss(id(1), kind, :coordinator, minute(0)) fails :already_counted
}

// ---- Misses whose kind doesn't fit the task of the volunteer who reports them ----

test "no answer at a door is a failed knock, so the visitor goes on to the next home" {
  var tree = tree_of(1, one_door)
  for number in [2, 3] { tree.sign_up(phoneless(number)) }
  enlist_walker(edit tree, 1)
  for at in [0, 65, 130] {
    expect plan(edit tree, at) == "1 visits 2 by 1"
    miss(edit tree, 2, :no_answer, 1, at + 2)
    expect plan(edit tree, at + 2) == ""
    expect plan(edit tree, at + 4) == "1 visits 3 by 1 2"
    miss(edit tree, 3, :no_answer, 1, at + 5)
    expect plan(edit tree, at + 5) == ""
  }

  expect failures(tree) == (0, 3) and tree.unreached().all(row => row.is_stranded)
}

test "nobody home on the phone is a failed call, and two of them lead to a knock" {
  var tree = tree_of(2)
  enlist_walker(edit tree, 1)
  expect plan(edit tree) == "1 calls 2"
  miss(edit tree, 2, :nobody_home, 1)
  expect plan(edit tree, 9) == ""
  expect plan(edit tree, 10) == "1 calls 2"
  miss(edit tree, 2, :nobody_home, 1, 10)
  expect failures(tree) == (2, 0)
  expect plan(edit tree, 10) == "1 visits 2 by 1"
}

test "a dead line isn't a knock, so its visitor keeps the visit and earns no time" {
  var tree = tree_of(1)
  tree.sign_up(phoneless(2))
  enlist_walker(edit tree, 1)
  expect plan(edit tree) == "1 visits 2 by 1"
  expect miss(edit tree, 2, :dead_line, 1, 20) fails :not_a_knock
  expect plan(edit tree, 20) == "" and holders(tree) == "2:1" and failures(tree) == (0, 0)
  expect plan(edit tree, 24) == "1 stops" and tree.unreached()[0].is_stranded
}

test "a failed call that's reported again isn't taken for the knock that it led to" {
  var tree = tree_of(2)
  enlist_walker(edit tree, 1)
  for at in [0, 10] {
    _ = plan(edit tree, at)
    miss(edit tree, 2, :no_answer, 1, at)
  }

  expect plan(edit tree, 10) == "1 visits 2 by 1"
  expect miss(edit tree, 2, :no_answer, 1, each(0, 10)) fails :not_a_knock
  expect holders(tree) == "2:1" and failures(tree) == (2, 0)
  miss(edit tree, 2, :no_answer, 1, 11)
  expect failures(tree) == (2, 1)
}

test "the coordinator has no task, so their miss is of the kind that they say" {
  var tree = tree_of(1)
  (kind, wanted) =
    each((Miss.no_answer, (1, 0)), (Miss.dead_line, (1, 0)), (Miss.nobody_home, (0, 1)))
  tree.report_miss(id(1), kind, :coordinator, minute(0))
  expect failures(tree) == wanted
}
