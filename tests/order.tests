// Who is checked next, and by whom. In each test, signing up first would give another answer.

import ../households { Household, Miss, Offer }
import ./helpers {
  check_in, early, enlist_walker, holders, household, id, minute, one_door, phoneless, plan,
  tree_of,
}

test "the order is by failed knocks, then needing a knock, then failed calls, then sign-up" {
  misses: [List<Miss>; 7] = [
    [:nobody_home, :nobody_home, :dead_line],
    [:nobody_home],
    [:nobody_home, :dead_line],
    [:no_answer],
    [],
    [],
    [:no_answer, :no_answer],
  ]

  var tree = tree_of(0)
  is_early = each(false, true)
  for number in 1..=7 {
    tree.sign_up(Household { ..household(number), is_early })
    for at, miss in misses[number - 1] {
      tree.report_miss(id(number), miss, :coordinator, minute(at))
    }
  }

  expect tree.unreached().map(row => Int(row.household)) == [7, 5, 6, 4, 3, 2, 1]
}

test "a door that has been tried waits for one that hasn't, unless it asked to be early" {
  (is_early, wanted) = each((false, "1 visits 3 by 1 2"), (true, "1 visits 2 by 1"))
  var tree = tree_of(1, one_door)
  tree.sign_up(Household { ..phoneless(2), is_early })
  tree.sign_up(phoneless(3))
  tree.report_miss(id(2), :nobody_home, :coordinator, minute(0))
  enlist_walker(edit tree, 1)
  expect plan(edit tree, 60) == wanted
}

test "a caller who can walk is saved for a knock" {
  var tree = tree_of(3)
  enlist_walker(edit tree, 1)
  check_in(edit tree, [2])
  expect plan(edit tree) == "2 calls 3"
}

test "an early call goes to whoever would make it first, even on a longer list" {
  var tree = tree_of(2)
  tree.sign_up(early(3))
  check_in(edit tree, [1])
  expect plan(edit tree) == "1 calls 3 2"
  check_in(edit tree, [2])
  for number in 4..=6 { tree.sign_up(household(number)) }
  expect plan(edit tree) == "1 calls 3; 2 calls 4 5 6"

  tree.sign_up(early(7))
  expect plan(edit tree) == "2 calls 7 4 5"
}

test "an early knock goes to a walker who shares a language, and then to one who's free" {
  var tree = tree_of(1)
  tree.sign_up(Household { ..household(2), languages: ["en", "es"] })
  tree.sign_up(household(9))
  enlist_walker(edit tree, 2)
  check_in(edit tree, [1])
  tree.report_offer(id(1), Offer { will_visit: true, max_meters: 1000 })
  expect plan(edit tree) == "2 calls 9"

  // Household 2 is nearer, but busy.
  (language, wanted) = each(("en", "3:1 9:2"), ("es", "3:2 9:coordinator"))
  tree.sign_up(Household { ..early(3), has_phone: false, languages: [language] })
  _ = plan(edit tree)
  expect holders(tree) == wanted
}
