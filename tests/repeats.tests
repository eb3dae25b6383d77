// Misses that are reported again, once their reporter has the household again.

import ../households { Miss }
import ../streets { StreetId }
import ./helpers { enlist_walker, holders, id, minute, miss, phoneless, plan, tree_of }

test "a knock that's reported again isn't another, so its visitor still hears of a closure" {
  var tree = tree_of(1)
  tree.sign_up(phoneless(2))
  enlist_walker(edit tree, 1, 100)
  for at in [0, 65] {
    expect plan(edit tree, at) == "1 visits 2 by 1"
    miss(edit tree, 2, :nobody_home, 1, at + 5)
    expect plan(edit tree, at + 5) == ""
  }

  expect plan(edit tree, 130) == "1 visits 2 by 1"
  expect miss(edit tree, 2, :nobody_home, 1, each(5, 70)) fails :already_counted
  expect holders(tree) == "2:1" and tree.unreached()[0].failed_visits == 2
  tree.close_street(StreetId(1))
  expect plan(edit tree, 131) == "1 stops"
}

test "a caller's nobody home that's reported again isn't the knock that it led to" {
  var tree = tree_of(2)
  enlist_walker(edit tree, 1)
  for at in [0, 10] {
    expect plan(edit tree, at) == "1 calls 2"
    miss(edit tree, 2, :nobody_home, 1, at)
  }

  expect plan(edit tree, 10) == "1 visits 2 by 1"
  expect miss(edit tree, 2, :nobody_home, 1, each(0, 10)) fails :already_counted
  expect holders(tree) == "2:1" and tree.unreached()[0].failed_visits == 0
}

test "the coordinator's miss counts once too" {
  var tree = tree_of(1)
  kind = each(Miss.all)
  tree.report_miss(id(1), kind, :coordinator, minute(0))
  expect tree.report_miss(id(1), kind, :coordinator, minute(0)) fails :already_counted
}
