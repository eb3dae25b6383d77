// Rounds of nearby doors: how they're made, walked and called off.

import ../households { Household, Offer, Source }
import ../phonetree { Plan, Tree }
import ../policy { Policy }
import ../streets { PlaceId, Route, StreetId }
import ./helpers {
  check_in, early, empty_plan, enlist_walker, expect_empty_plans, holders, household, id, minute,
  miss, neighbor, phoneless, plan, report, round_of, see, see_quietly, stop_plan, stranded, stretch,
  tree_halfway, tree_with_doors, tree_with_round, whole_round, with_warning,
}

test "a round goes from door to door, and its visitor walks home from the last" {
  var tree = tree_with_round()
  round = round_of(tree)
  expect round.doors.map(door => door.route.meters) == [500, 0, 100, 200]
  expect round.doors.map(door => door.way_home.meters) == [500, 500, 600, 550]
  expect round.meters == 1350

  see_quietly(edit tree, 2, 9)
  miss(edit tree, 5, :nobody_home, 1, 10)
  expect_empty_plans(edit tree, [10])
  expect holders(tree) == "3:1 4:1 5:coordinator"
  tree.sign_up(Household { ..early(6), place: PlaceId(0) })
  expect_empty_plans(edit tree, [11])
  see_quietly(edit tree, 4, 13)
  see_quietly(edit tree, 3, 17)
  expect_empty_plans(edit tree, [26])
  expect plan(edit tree, 27) == "1 calls 6"
}

test "a round is no longer than twice the offer" {
  var enough = tree_with_doors(max_meters: 675), short = tree_with_doors(max_meters: 674)
  expect plan(edit enough) == whole_round
  expect plan(edit short) == "1 visits 2 by 1, 5 by , 4 by 2"
  expect holders(short) == "2:1 3:coordinator 4:1 5:1" and stranded(short).is_empty()
}

test "a door that's too far from the last one is left off" {
  var tree = tree_with_doors(third_street: 201)
  expect plan(edit tree) == "1 visits 2 by 1, 5 by , 4 by 2"
}

test "the policy says how many doors a round has, and how far apart" {
  (policy, wanted) = each(
    (Policy { meters_between_doors: 0 }, "1 visits 2 by 1, 5 by "),
    (Policy { doors_per_round: 1 }, "1 visits 2 by 1"),
    (
      Policy { doors_per_round: Int.max_value(), meters_between_doors: Int.max_value() },
      whole_round,
    ),
  )

  var tree = tree_with_doors(policy)
  expect plan(edit tree) == wanted
}

test "early households head a round" {
  var tree = tree_with_doors(early_ones: [3, 4])
  expect plan(edit tree) == "1 visits 3 by 4, 4 by 3, 2 by 2, 5 by "
}

test "an early household that doesn't fit keeps ordinary ones off the round" {
  var tree = tree_with_doors(early_ones: [2, 3])
  expect plan(edit tree) == "1 visits 2 by 1"
}

test "but not if the visitor couldn't knock for it, or it isn't due" {
  var too_far = tree_with_doors(max_meters: 549, early_ones: [2, 3])
  expect plan(edit too_far) == "1 visits 2 by 1, 5 by "

  var just_tried = tree_with_doors(early_ones: [2, 3])
  just_tried.report_miss(id(3), :nobody_home, :coordinator, minute(0))
  expect plan(edit just_tried) == "1 visits 2 by 1, 5 by , 4 by 2"
}

// Household 6 is early, has a phone, and lives at place 0.
fn tree_with_early_call(early_ones: [Int] = [2], language: Str = "en") -> Tree {
  var tree = tree_with_doors(early_ones: early_ones)
  tree.sign_up(Household { ..early(6), place: PlaceId(0), languages: [language] })
  tree
}

test "an early household that the visitor could call keeps ordinary ones off the round" {
  var tree = tree_with_early_call()
  expect plan(edit tree) == "1 visits 2 by 1"
  see_quietly(edit tree, 2, 9)
  expect_empty_plans(edit tree, [17])
  expect plan(edit tree, 18) == "1 calls 6"
}

test "it does so even if the same plan finds it another caller, but only in a shared language" {
  (language, round) = each(("en", "1 visits 2 by 1"), ("es", whole_round))
  var tree = tree_with_early_call(language: language)
  tree.sign_up(Household { ..household(7), place: PlaceId(0), languages: [language] })
  check_in(edit tree, [7])
  expect plan(edit tree) == "{round}; 7 calls 6"
}

test "it keeps no early door off" {
  var tree = tree_with_early_call(early_ones: [2, 4])
  expect plan(edit tree) == "1 visits 2 by 1, 4 by 2"
}

test "it keeps none off if it has answered, or isn't due" {
  var answered = tree_with_early_call(), just_tried = tree_with_early_call()
  report(edit answered, 6, :needs_help, :own_message)
  expect plan(edit answered) == whole_round
  just_tried.report_miss(id(6), :no_answer, :coordinator, minute(-9))
  expect plan(edit just_tried) == whole_round
}

test "nor if the visitor won't call" {
  var tree = tree_with_early_call()
  tree.sign_up(Household { ..household(7), place: PlaceId(0) })
  check_in(edit tree, [7])
  tree.report_offer(id(1), Offer { will_visit: true, max_meters: 700 })
  expect plan(edit tree) == "{whole_round}; 7 calls 6"
}

test "nor if it got a caller before the round was made" {
  var tree = tree_with_early_call()
  tree.sign_up(Household { ..household(7), place: PlaceId(0) })
  check_in(edit tree, [7])

  // A failed knock puts 2's turn after 6's.
  tree.report_miss(id(2), :nobody_home, :coordinator, minute(-60))
  expect plan(edit tree) == "7 calls 6; {whole_round}"
}

test "a round is filled before the next visitor is chosen, whatever the doors' language" {
  var tree = tree_with_doors(early_ones: [2, 3]), ordinary = tree_with_doors()
  second = Household { ..household(6), place: PlaceId(0), languages: ["es"] }
  tree.sign_up(second)
  enlist_walker(edit tree, 6, 700)
  expect plan(edit tree) == "1 visits 2 by 1; 6 visits 3 by 4, 4 by 3, 5 by 2"

  ordinary.sign_up(second)
  enlist_walker(edit ordinary, 6, 700)
  expect plan(edit ordinary) == whole_round
}

test "a round that has been sent gains no doors, even early ones" {
  var tree = tree_with_round()
  see_quietly(edit tree, 2, 9)
  tree.sign_up(Household { ..early(6), place: PlaceId(1), has_phone: false })
  expect_empty_plans(edit tree, [9])
}

test "a door that someone else answers for is walked past, and the timer runs on" {
  var tree = tree_with_round()
  report(edit tree, 4, :safe, :visit(:coordinator), 3)
  expect plan(edit tree, 3) == "1 visits 2 by 1, 5 by , 3 by 2 3"
  expect round_of(tree).doors[2].route.meters == 300
  expect tree.plan(minute(42) + 29s) == empty_plan
  expect tree.plan(minute(42) + 30s) == Plan { ..stop_plan, gone_silent: [id(1)] }
  expect stranded(tree) == [2, 3, 5]
}

test "a visitor may report in any order, and each report earns time" {
  var tree = tree_with_round()
  see_quietly(edit tree, 5, 9)
  expect tree.task_of(id(1)).households() == [id(2), id(4), id(3)]
  see_quietly(edit tree, 2, 10)
  expect tree.plan(minute(52) + 29s) == empty_plan
  expect tree.plan(minute(52) + 30s) == Plan { ..stop_plan, gone_silent: [id(1)] }

  // Silence starts no walk home.
  enlist_walker(edit tree, 1, 700)
  expect plan(edit tree, 53) == "1 visits 3 by 4, 4 by 3"
}

test "the walk home is from the door that was crossed off last, whoever answered for it" {
  var tree = tree_with_round()
  see_quietly(edit tree, 2, 9)
  for number in [3, 5, 4] { report(edit tree, number, :safe, :own_message, 10) }

  // A later answer doesn't move it. It's 600 meters from 4's door, and only 500 from 5's.
  report(edit tree, 5, :safe, each(Source.own_message, :visit(neighbor(1))), 10)
  tree.sign_up(Household { ..phoneless(6), place: PlaceId(0) })
  expect tree.plan(minute(10)) == stop_plan
  expect tree.plan(minute(20) - 1s) == empty_plan
  expect plan(edit tree, 20) == "1 visits 6 by "
}

fn offer_to_walk(edit tree: Tree, max_meters: u32) {
  tree.report_offer(id(1), Offer { will_call: true, will_visit: true, max_meters })
}

test "a visitor whose round is called off walks home from the door that they last reported on" {
  var tree = tree_halfway()
  if each(true, false) { tree.close_street(StreetId(3)) } else { offer_to_walk(edit tree, 600) }
  expect holders(tree) == "3:coordinator 4:coordinator"
  expect tree.plan(minute(11)) == stop_plan
  expect_empty_plans(edit tree, [19])
  expect plan(edit tree, 20) == "1 visits 3 by 4"
}

test "a new offer has to cover half of the round's length as it was first sent" {
  var tree = tree_halfway()
  offer_to_walk(edit tree, 675)
  expect_empty_plans(edit tree, [11])
  offer_to_walk(edit tree, 674)
  expect tree.plan(minute(11)) == stop_plan
}

// The way home from place 1 that goes the long way around.
const long_way = Route {
  legs: [stretch(2, 1, 2, 100), stretch(3, 2, 3, 200), stretch(4, 3, 0, 550)],
  meters: 850,
}

test "a closure on a door's way home calls the round off, and its visitor is warned" {
  var tree = tree_halfway()
  tree.close_street(StreetId(1))
  expect tree.plan(minute(11)) == with_warning(stop_plan, [1], long_way) and stranded(tree) == [4]
  expect_empty_plans(edit tree, [25])
  expect plan(edit tree, 26) == "1 visits 3 by 4"
}

test "a closure that's behind a visitor doesn't" {
  var tree = tree_halfway()
  see_quietly(edit tree, 4, 13)
  tree.close_street(StreetId(1))
  expect_empty_plans(edit tree, [14])
  expect holders(tree) == "3:1"
}

test "a visitor who needs help is stopped, and is warned on the way home" {
  var tree = tree_halfway()
  report(edit tree, 1, :needs_help, :own_message, 11)
  expect holders(tree) == "3:coordinator 4:coordinator"
  tree.close_street(StreetId(1))
  expect tree.plan(minute(11)) == with_warning(stop_plan, [1], long_way)
}

test "a visitor who has reported on no door is sent out again from home" {
  var tree = tree_with_round()
  tree.close_street(StreetId(2))
  if each(false, true) { report(edit tree, 4, :safe, :own_message, 1) }
  expect plan(edit tree, 1) == "1 visits 2 by 1, 5 by "
}

test "an answer that they bring before a plan has told them counts, though a miss is refused" {
  var tree = tree_with_round()
  tree.close_street(StreetId(2))
  expect miss(edit tree, 5, :nobody_home, 1, 9) fails :not_theirs
  see(edit tree, 2, 9)
  expect tree.plan(minute(9)) == stop_plan
  expect_empty_plans(edit tree, [17])
  expect plan(edit tree, 18) == "1 visits 3 by 4"
}

test "an answer that they bring after a plan has told them doesn't" {
  var tree = tree_halfway()
  tree.close_street(StreetId(3))
  expect tree.plan(minute(11)) == stop_plan
  see_quietly(edit tree, 4, 13)
  expect plan(edit tree, 20) == "1 visits 3 by 4"
}

test "a report counts for a door that someone else has already answered for" {
  var tree = tree_with_round()
  report(edit tree, 2, :safe, :own_message, 8)
  expect plan(edit tree, 8) == "1 visits 5 by 1, 4 by 2, 3 by 3"
  see_quietly(edit tree, 2, 9)
  tree.close_street(StreetId(1))
  expect tree.plan(minute(10)) == with_warning(stop_plan, [1], long_way)
}

test "other people's answers don't move the walk home of a visitor who has reported" {
  var tree = tree_halfway()
  tree.close_street(StreetId(1))
  for number in [4, 3] { report(edit tree, number, :safe, :own_message, 11) }
  expect tree.plan(minute(11)) == with_warning(stop_plan, [1], long_way)
}

test "a report on one round doesn't count for the next" {
  var tree = tree_halfway()
  tree.close_street(StreetId(3))
  _ = plan(edit tree, 11)
  expect plan(edit tree, 20) == "1 visits 3 by 4"
  tree.close_street(StreetId(4))
  expect plan(edit tree, 21) == "1 visits 4 by 1 2"
}
