import ../households { Household, Offer }
import ./helpers { check_in, holders, household, id, neighbor, plan, report, tree_of }

test "the coordinator has everyone until somebody is reached" {
  var tree = tree_of(2)
  expect plan(edit tree) == ""
  expect holders(tree) == "1:coordinator 2:coordinator"
}

test "each neighbor who is reached becomes a caller, with a short list" {
  var tree = tree_of(8)
  check_in(edit tree, [1])
  expect plan(edit tree) == "1 calls 2 3 4"

  report(edit tree, 2, :safe, :call(neighbor(1)))
  expect plan(edit tree) == "2 calls 5 6 7"
  expect holders(tree) == "3:1 4:1 5:2 6:2 7:2 8:coordinator"
  expect plan(edit tree) == ""
}

test "calls are spread among the callers who are free" {
  var tree = tree_of(5)
  check_in(edit tree, [1, 2])
  expect plan(edit tree) == "1 calls 3 5; 2 calls 4"
}

test "a caller gets a new list on finishing the last" {
  var tree = tree_of(5)
  check_in(edit tree, [1])
  _ = plan(edit tree)
  for number in 2..=4 { report(edit tree, number, :needs_help, :call(neighbor(1))) }
  expect plan(edit tree) == "1 calls 5"
}

test "a caller is told when a household has answered by itself" {
  var tree = tree_of(3)
  check_in(edit tree, [1])
  _ = plan(edit tree)
  check_in(edit tree, [2])
  expect plan(edit tree) == "1 calls 3"
  check_in(edit tree, [3])
  expect plan(edit tree) == "1 stops"
}

test "one who declined, has no phone or was only seen isn't a caller until they offer" {
  var tree = tree_of(1)
  tree.sign_up(Household { ..household(2), declines_to_call: true })
  tree.sign_up(Household { ..household(3), has_phone: false })
  tree.sign_up(household(4))
  check_in(edit tree, [2, 3])
  report(edit tree, 4, :safe, :visit(:coordinator))
  expect plan(edit tree) == ""

  volunteer = each(2, 3, 4)
  tree.report_offer(id(volunteer), Offer { will_call: true })
  expect plan(edit tree) == "{volunteer} calls 1"
}

test "hearsay doesn't show that a household would get a message" {
  var tree = tree_of(2)
  report(edit tree, 1, :needs_help, :hearsay(:coordinator), 1)
  report(edit tree, 1, :safe, :visit(:coordinator), 2)
  expect plan(edit tree, 2) == ""
}

test "an offer isn't an answer" {
  var tree = tree_of(2)
  tree.report_offer(id(1), Offer { will_call: true })
  expect plan(edit tree) == ""
  expect holders(tree) == "1:coordinator 2:coordinator"
  expect tree.report_offer(id(3), Offer {}) fails :unknown_household(id(3))
}

test "a caller who withdraws or needs help gives the list back" {
  var tree = tree_of(3)
  check_in(edit tree, [1])
  _ = plan(edit tree)
  check_in(edit tree, [2])
  if each(true, false) {
    tree.report_offer(id(1), Offer {})
  } else {
    report(edit tree, 1, :needs_help, :own_message)
  }

  expect holders(tree) == "3:coordinator"
  expect plan(edit tree) == "1 stops; 2 calls 3"
}
