// Who can talk to whom.

import ../households { Household, Offer }
import ../phonetree { Tree }
import ../policy { Policy }
import ../streets { PlaceId }
import ./helpers { check_in, enlist_walker, holders, household, id, lane, minute, plan, tree_of }

test "language tags match whole, in either case" {
  (a, b, is_shared) = each(("es", "ES", true), ("es", "es-MX", false), ("es", "", false))
  (spoken, needed) = each((a, b), (b, a))
  var tree = tree_of(0)
  tree.sign_up(Household { ..household(1), languages: ["en", spoken] })
  tree.sign_up(Household { ..household(2), languages: ["vi", needed] })
  check_in(edit tree, [1])
  expect plan(edit tree) == if is_shared { "1 calls 2" } else { "" }
}

test "a caller shares a language with each household, and one who has several is saved" {
  var tree = tree_of(0)
  tree.sign_up(Household { ..household(1), languages: ["en", "ES"] })
  tree.sign_up(household(2))
  tree.sign_up(household(3))
  tree.sign_up(Household { ..household(4), languages: ["es"] })
  tree.sign_up(Household { ..household(5), languages: ["vi"] })
  check_in(edit tree, [1, 2])
  _ = plan(edit tree)
  expect holders(tree) == "5:coordinator 3:2 4:1"
}

// ---- A household that no caller on duty can talk to ----

// Household 1 lives at one end of the lane, and has offered to call and to walk.
fn lane_with_walker() -> Tree {
  var tree = Tree.new(lane(), Policy {})
  tree.sign_up(Household { ..household(1), place: PlaceId(0) })
  enlist_walker(edit tree, 1, 700)
  tree
}

fn at_far_end(number: Int, language: Str = "en") -> Household {
  Household { ..household(number), place: PlaceId(1), languages: [language] }
}

// Returns the unreached list, with a mark on each that needs a knock, as in "5! 2".
fn rows(tree: Tree) -> Text {
  tree.unreached()
    .map(row => "{Int(row.household)}{if row.needs_knock { "!" } else { "" }}")
    .join(" ")
}

test "it's visited before any call is made" {
  var tree = lane_with_walker()
  for number in 2..=31 {
    tree.sign_up(Household { ..at_far_end(number), declines_to_call: true })
  }

  tree.sign_up(at_far_end(32, "es"))
  expect plan(edit tree) == "1 visits 32 by 1"
  expect tree.unreached() is [row, ..]
    and row.household == id(32)
    and row.needs_knock
    and not row.is_stranded
}

// Household 4 speaks only "es", and 5 has no phone. Household 9 is a second caller.
fn lane_with_two_callers(languages: List<Text> = ["en"], is_early: Bool = false) -> Tree {
  var tree = lane_with_walker()
  for (number, language) in [(2, "en"), (3, "en"), (4, "es"), (5, "en")] {
    tree.sign_up(Household { ..at_far_end(number, language), has_phone: number != 5, is_early })
  }

  tree.sign_up(Household { id: id(9), place: PlaceId(0), languages })
  check_in(edit tree, [9])
  tree
}

test "it goes after those that the phone can't reach, and before the calls" {
  var tree = lane_with_two_callers(is_early: each(false, true))
  expect rows(tree) == "5! 4! 2 3"
  expect plan(edit tree) == "1 visits 5 by 1, 4 by ; 9 calls 2 3"
}

test "it's a call like any other while a caller on duty speaks its language" {
  var tree = lane_with_two_callers(["en", each("es", "ES")], each(false, true))
  expect rows(tree) == "5! 2 3 4"
  tree.report_offer(id(9), Offer { will_visit: true })
  expect rows(tree) == "5! 4! 2 3"
}

test "so it is while there's no caller on duty at all" {
  var tree = lane_with_two_callers(is_early: each(false, true))
  tree.report_offer(id(1), each(Offer {}, Offer { will_visit: true, max_meters: 700 }))
  tree.report_offer(id(9), Offer {})
  expect rows(tree) == "5! 2 3 4"
}

test "it still waits for an early call, and for every call once its door has been tried" {
  var tree = lane_with_two_callers()
  tree.sign_up(Household { ..at_far_end(6), is_early: true })
  expect rows(tree) == "6 5! 4! 2 3"
  tree.report_miss(id(4), :nobody_home, :coordinator, minute(0))
  expect rows(tree) == "6 5! 2 3 4!"
}
