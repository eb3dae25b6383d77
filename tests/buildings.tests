// One answer for a whole building. Households 2 and 5 share place 1, and 1 is their visitor.

import ../households { Answer, Condition, Household, Offer, Source }
import ../phonetree { HelpNeeded, Plan, Tree }
import ../policy { Policy }
import ../roster { Assignment }
import ../streets { PlaceId, StreetId }
import ./helpers {
  check_in, empty_plan, expect_empty_plans, holders, household, id, lane, minute, miss,
  needing_help, neighbor, one_door, plan, report, round_of, stop_plan, tree_of, tree_with_doors,
  tree_with_round, whole_round,
}

fn move_in(edit tree: Tree, number: Int, place: Int) {
  tree.sign_up(Household { ..household(number), place: PlaceId(place) })
}

fn report_all(
  edit tree: Tree,
  number: Int,
  condition: Condition,
  source: Source,
  at: Int = 0,
) -> List<Int> {
  tree.report_building(id(number), Answer { condition, source, at: minute(at) })
    .map(each => Int(each))
}

fn see_building(edit tree: Tree, number: Int, at: Int) -> List<Int> {
  report_all(edit tree, number, :safe, :visit(neighbor(1)), at)
}

test "a visitor's answer for a building crosses off its doors, and earns time" {
  var tree = tree_with_round()
  expect see_building(edit tree, 5, 9) == [5, 2]
  expect_empty_plans(edit tree, [9])
  expect tree.task_of(id(1)).households() == [id(4), id(3)]
  expect round_of(tree).from == id(2) and round_of(tree).doors[0].route.meters == 100
  expect tree.plan(minute(51) + 29s) == empty_plan
  expect tree.plan(minute(51) + 30s) == Plan { ..stop_plan, gone_silent: [id(1)] }
}

test "it starts the walk home from a last door that wasn't the one named" {
  var tree = tree_with_doors(one_door)
  expect plan(edit tree) == "1 visits 2 by 1"
  expect see_building(edit tree, 5, 9) == [5, 2]
  expect_empty_plans(edit tree, [9, 17])
  expect plan(edit tree, 18) == "1 visits 3 by 4"
}

test "it shows where a visitor is whose round was called off" {
  var tree = tree_with_round()
  move_in(edit tree, 6, 1)
  tree.close_street(StreetId(2))
  expect see_building(edit tree, 6, 9) == [6, 2, 5]
  expect tree.plan(minute(9)) == stop_plan
  expect_empty_plans(edit tree, [17])
  expect plan(edit tree, 18) == "1 visits 3 by 4"
}

test "hearsay that a building needs help lists each household, and its visitor walks past" {
  var tree = tree_with_round()
  answer = Answer { condition: :needs_help, source: :hearsay(:coordinator), at: minute(3) }
  expect tree.report_building(id(2), answer) == [id(2), id(5)]
  expect tree.needing_help()
    == [HelpNeeded { household: id(2), answer }, HelpNeeded { household: id(5), answer }]
  expect plan(edit tree, 3) == "1 visits 4 by 1 2, 3 by 3"
  expect round_of(tree).from == id(1) and round_of(tree).doors[0].route.meters == 600
}

// Household 5 said at minute 2 that it needs help.
fn tree_with_need() -> Tree {
  var tree = tree_with_round()
  report(edit tree, 5, :needs_help, :own_message, 2)
  tree
}

test "word that a building is safe replaces only the named household's answer" {
  var unnamed = tree_with_need(), named = tree_with_need()
  expect see_building(edit unnamed, 2, 9) == [2]
  expect unnamed.needing_help().map(row => row.household) == [id(5)]
  expect see_building(edit named, 5, 9) == [5, 2]
  expect named.needing_help().is_empty()
}

test "an answer that's refused for the named household is refused for its building" {
  var tree = tree_with_need()
  expect see_building(edit tree, 5, 1) fails :outdated
  expect see_building(edit tree, 99, 9) fails :unknown_household(id(99))
  expect report_all(edit tree, 2, :safe, :visit(neighbor(98)), 9) fails :unknown_household(id(98))
  expect report_all(edit tree, 2, :safe, :hearsay(neighbor(1)), 9) fails :only_hearsay
  expect holders(tree) == "2:1 3:1 4:1"
  expect tree.needing_help() == tree_with_need().needing_help()
}

test "a household that signs up in the building later starts out unreached" {
  var tree = tree_with_round()
  expect see_building(edit tree, 2, 9) == [2, 5]
  move_in(edit tree, 6, 1)
  expect holders(tree) == "3:1 4:1 6:coordinator"
  expect see_building(edit tree, 2, 10) == [2, 6]
}

test "the others come in the order that they signed up" {
  var tree = tree_of(1)
  for number in [7, 3, 9, 4] { move_in(edit tree, number, 2) }
  expect see_building(edit tree, 9, 0) == [9, 7, 3, 4]
}

test "the others come off their callers' lists, and don't become callers" {
  var tree = tree_with_doors()
  for (number, place) in [(6, 0), (7, 1), (8, 2)] { move_in(edit tree, number, place) }
  check_in(edit tree, [6])
  expect plan(edit tree) == "{whole_round}; 6 calls 7 8"
  expect see_building(edit tree, 2, 9) == [2, 5, 7]
  move_in(edit tree, 9, 2)
  expect tree.plan(minute(9))
    == Plan { ..empty_plan, assignments: [Assignment { volunteer: id(6), task: :calls([id(8)]) }] }

  check_in(edit tree, [7], 10)
  expect plan(edit tree, 10) == "7 calls 9"
}

// Nobody is reached, and household 3 lives in 1's building.
fn tree_with_flats() -> Tree {
  var tree = tree_of(2)
  move_in(edit tree, 3, 1)
  tree
}

test "one that had already offered does become a caller" {
  var tree = tree_with_flats()
  tree.report_offer(id(3), Offer { will_call: true })
  expect report_all(edit tree, 1, :safe, :visit(:coordinator)) == [1, 3]
  expect plan(edit tree) == "3 calls 2"
}

test "a household's own word makes no neighbor safe, though its report of seeing them does" {
  var tree = tree_with_flats()
  expect report_all(edit tree, 1, :safe, each(Source.own_message, :call(:coordinator))) == [1]
  expect plan(edit tree) == "1 calls 2 3"

  expect see_building(edit tree, 1, 1) == [1, 3]
  expect_empty_plans(edit tree, [1])
  expect holders(tree) == "2:1"
}

test "its own word that the building needs help counts for all, but puts only it in touch" {
  var tree = tree_with_flats()
  source = each(Source.own_message, :call(:coordinator))
  expect report_all(edit tree, 3, :needs_help, source) == [3, 1]
  expect tree.needing_help().map(row => row.answer.source) == [source, source]

  report(edit tree, 1, :safe, :visit(:coordinator), 1)
  expect_empty_plans(edit tree, [1])
  report(edit tree, 3, :safe, :visit(:coordinator), 2)
  expect plan(edit tree, 2) == "3 calls 2"
}

test "a need for help goes to the others even if the named household keeps a later one" {
  var tree = tree_with_need()
  expect report_all(edit tree, 5, :needs_help, :hearsay(:coordinator), 1) == [5, 2]
  expect tree.needing_help().map(row => row.answer.at) == [minute(1), minute(2)]
}

// The coordinator's report that every flat is flooded.
fn flooded(at: Int) -> Answer {
  Answer { condition: :needs_help, source: :visit(:coordinator), at: minute(at) }
}

test "a need for help goes to a flat that was safe, which gives up its task" {
  var tree = tree_with_round()
  expect see_building(edit tree, 2, 9) == [2, 5]
  tree.report_offer(id(5), Offer { will_visit: true, max_meters: 700 })
  expect_empty_plans(edit tree, [9])
  tree.sign_up(Household { ..household(6), place: PlaceId(2), has_phone: false })
  expect plan(edit tree, 29) == "5 visits 6 by 2"

  answer = flooded(30)
  expect tree.report_building(id(2), answer) == [id(2), id(5)]
  expect tree.needing_help()
    == [HelpNeeded { household: id(2), answer }, HelpNeeded { household: id(5), answer }]
  expect plan(edit tree, 30) == "5 stops"
  expect holders(tree) == "3:1 4:1 6:coordinator"
}

test "it replaces a flat's earlier need, so a held-up word that it's safe is refused" {
  var tree = tree_with_need()
  expect tree.report_building(id(2), flooded(30)) == [id(2), id(5)]
  expect check_in(edit tree, [5], 10) fails :outdated
  check_in(edit tree, [5], 31)
  expect tree.needing_help().map(row => row.household) == [id(2)]
}

test "a flat keeps a need that's dated no earlier, and is still returned" {
  var tree = tree_with_need()
  expect tree.report_building(id(2), flooded(each(1, 2))) == [id(2), id(5)]
  expect tree.answer_of(id(5)) == tree_with_need().answer_of(id(5))
}

// Nobody has answered or offered. Households 1 and 2 share a building, and so do 3 and 4.
fn tree_with_lobby() -> Tree {
  var tree = Tree.new(lane(), Policy {})
  for (number, place) in [(1, 0), (2, 0), (3, 1), (4, 1)] {
    tree.sign_up(Household { ..household(number), place: PlaceId(place), is_early: number == 3 })
  }

  tree
}

test "a resident who sees their own building becomes a caller, and their neighbor doesn't" {
  var tree = tree_with_lobby()
  (named, other) = each((1, 2), (2, 1))
  expect see_building(edit tree, named, 0) == [named, other]
  expect plan(edit tree) == "1 calls 3 4"
}

// Household 1 saw its own building, and was named as silent at minute 20.
fn tree_with_silent_resident() -> Tree {
  var tree = tree_with_lobby()
  _ = see_building(edit tree, each(1, 2), 0)
  expect plan(edit tree) == "1 calls 3 4"
  expect tree.plan(minute(20)) == Plan { ..stop_plan, gone_silent: [id(1)] }
  tree
}

test "seeing their own household brings them back, unless it's dated before their silence" {
  var tree = tree_with_silent_resident()
  report(edit tree, 1, :safe, :visit(neighbor(1)), 19)
  expect_empty_plans(edit tree, [21])
  report(edit tree, 1, :safe, :visit(neighbor(1)), 22)
  expect plan(edit tree, 22) == "1 calls 3 4"
}

test "seeing their building only brings them back if it's taken for their own household" {
  var tree = tree_with_silent_resident()
  expect see_building(edit tree, 2, 21) == [2]
  expect_empty_plans(edit tree, [21])
  expect see_building(edit tree, 1, 22) == [1]
  expect plan(edit tree, 22) == "1 calls 3 4"
}

test "seeing that their building needs help puts them in touch, and passing on hearsay doesn't" {
  var tree = tree_with_lobby()
  (source, wanted) =
    each((Source.visit(neighbor(1)), "1 calls 3 4"), (Source.hearsay(neighbor(1)), ""))
  _ = report_all(edit tree, each(1, 2), :needs_help, source)
  for number in [1, 2] { report(edit tree, number, :safe, :visit(:coordinator), 1) }
  expect plan(edit tree, 1) == wanted
}

test "a stranger's word is refused, and is taken as the coordinator's hearsay" {
  var tree = tree_with_round()
  source = Source.visit(neighbor(99))
  expect report(edit tree, 2, :needs_help, source, 3) fails :unknown_household(id(99))
  expect report_all(edit tree, 2, :needs_help, source, 3) fails :unknown_household(id(99))
  expect needing_help(tree).is_empty()

  report(edit tree, 2, :needs_help, :hearsay(:coordinator), 3)
  expect needing_help(tree) == [2]
}

test "a false alarm for a building is cleared one household at a time" {
  var tree = tree_with_round()
  expect report_all(edit tree, 2, :needs_help, :hearsay(:coordinator), 3) == [2, 5]
  expect see_building(edit tree, 2, 9) == [2]
  expect needing_help(tree) == [5]
  expect see_building(edit tree, 5, 9) == [5]
  expect needing_help(tree).is_empty()
}

test "an old report on a building goes to a flat where nobody has been home since" {
  var tree = tree_with_round()
  miss(edit tree, 5, :nobody_home, 1, 10)
  expect_empty_plans(edit tree, [10])
  answer = Answer { condition: :safe, source: :visit(:coordinator), at: minute(1) }
  expect tree.report_building(id(2), answer) == [id(2), id(5)]
  expect tree.answer_of(id(5)) == answer
}
