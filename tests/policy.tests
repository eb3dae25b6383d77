// Which policies are valid, and that each number counts, whether it's below the default or above.

import ../phonetree { Tree }
import ../policy { Policy }
import ./helpers { enlist_walker, id, miss, plan, tree_with_caller, tree_with_walker }

test "every number in a policy has to be above zero, or for its meters at least zero" {
  policy = each(
    Policy { calls_per_list: 0 },
    Policy { calls_before_knock: 0 },
    Policy { knocks_before_coordinator: -1 },
    Policy { patience: 0s },
    Policy { call_again_after: 0s },
    Policy { visit_again_after: 0s },
    Policy { doors_per_round: 0 },
    Policy { meters_between_doors: -1 },
  )

  expect Tree.new([], policy) fails :not_positive
}

test "a list is as long as the policy says" {
  size = each(1, 5)
  var tree = tree_with_caller(Policy { calls_per_list: size }, 9)
  _ = plan(edit tree)
  expect tree.task_of(id(1)).households().size == size
}

test "a caller is waited for as long as the policy says" {
  minutes = each(5, 45)
  var tree = tree_with_caller(Policy { patience: 1m * minutes })
  expect plan(edit tree) == "1 calls 2"
  expect plan(edit tree, minutes - 1) == ""
  expect plan(edit tree, minutes) == "1 stops"
}

test "so is a visitor, who also gets 200 seconds to walk 100 meters and back" {
  minutes = each(5, 45)
  var tree = tree_with_walker(Policy { patience: 1m * minutes })
  expect plan(edit tree) == "1 visits 2 by 1"
  expect plan(edit tree, minutes + 3) == ""
  expect plan(edit tree, minutes + 4) == "1 stops"
}

test "a knock follows as many failed calls as the policy says" {
  calls = each(1, 4)
  var tree = tree_with_caller(Policy { calls_before_knock: calls })
  enlist_walker(edit tree, 1)
  for done in 0..calls {
    expect not tree.unreached()[0].needs_knock
    expect plan(edit tree, done * 10) == "1 calls 2"
    miss(edit tree, 2, :no_answer, 1, done * 10)
  }

  expect tree.unreached()[0].needs_knock
  expect plan(edit tree, calls * 10) == "1 visits 2 by 1"
}

test "a call is tried again when the policy says" {
  minutes = each(3, 25)
  var tree = tree_with_caller(Policy { call_again_after: 1m * minutes })
  _ = plan(edit tree)
  miss(edit tree, 2, :no_answer, 1)
  expect plan(edit tree, minutes - 1) == ""
  expect plan(edit tree, minutes) == "1 calls 2"
}

test "a knock is tried again when the policy says" {
  minutes = each(15, 150)
  var tree = tree_with_walker(Policy { visit_again_after: 1m * minutes })
  _ = plan(edit tree)
  miss(edit tree, 2, :nobody_home, 1)
  expect plan(edit tree) == ""
  expect plan(edit tree, minutes - 1) == ""
  expect plan(edit tree, minutes) == "1 visits 2 by 1"
}

test "a door is left to the coordinator after as many knocks as the policy says" {
  knocks = each(1, 5)
  var tree = tree_with_walker(Policy { knocks_before_coordinator: knocks })
  for done in 0..knocks {
    expect not tree.unreached()[0].is_stranded
    expect plan(edit tree, done * 60) == "1 visits 2 by 1"
    miss(edit tree, 2, :nobody_home, 1, done * 60)
    expect plan(edit tree, done * 60) == ""
  }

  expect plan(edit tree, knocks * 60) == "" and tree.unreached()[0].is_stranded
}
