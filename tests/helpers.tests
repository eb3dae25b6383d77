// Short ways to set up a neighborhood and to report on it. Households go by plain numbers, and
// times by minutes since the storm.

import ../households { Answer, Condition, Household, HouseholdId, Miss, Offer, Person, Source }
import ../phonetree { Plan, Tree, Warning }
import ../policy { Policy }
import ../roster { Assignment }
import ../streets { PlaceId, Route, StreetId, Stretch }
import ../tasks { Door, Round }

pub fn id(number: Int) -> HouseholdId { HouseholdId(number) }

pub fn neighbor(number: Int) -> Person { :neighbor(id(number)) }

pub fn minute(count: Int) -> Moment { Moment.epoch() + 1m * count }

pub fn household(number: Int) -> Household {
  Household { id: id(number), place: PlaceId(number), languages: ["en"] }
}

pub fn early(number: Int) -> Household { Household { ..household(number), is_early: true } }

pub fn phoneless(number: Int) -> Household { Household { ..household(number), has_phone: false } }

pub fn stretch(street: Int, from: Int, to: Int, meters: u32) -> Stretch {
  Stretch { street: StreetId(street), from: PlaceId(from), to: PlaceId(to), meters }
}

// Household n lives at place n. Places 1 to 10 are in a ring, in which street n is 100 meters long
// and leads from place n to the next.
pub fn ring() -> List<Stretch> {
  List.filled_by(10, at => Stretch {
    street: StreetId(at + 1),
    from: PlaceId(at + 1),
    to: PlaceId((at + 1) % 10 + 1),
    meters: 100,
  })
}

// One street joins places 0 and 1.
pub fn lane() -> List<Stretch> { [stretch(1, 0, 1, 100)] }

// Places 0 to 3 make a loop.
pub fn loop_streets(third_street: u32 = 200) -> List<Stretch> {
  [
    stretch(1, 0, 1, 500),
    stretch(2, 1, 2, 100),
    stretch(3, 2, 3, third_street),
    stretch(4, 3, 0, 550),
  ]
}

// For tests in which neighbors have to wait their turn for a visitor.
pub const one_door = Policy { doors_per_round: 1 }

// Returns a tree of ordinary households, numbered from 1.
pub fn tree_of(count: Int, policy: Policy = Policy {}) -> Tree {
  var tree = Tree.new(ring(), policy)
  for number in 1..=count { tree.sign_up(household(number)) }
  tree
}

pub fn report(edit tree: Tree, number: Int, condition: Condition, source: Source, at: Int = 0) {
  tree.report_answer(id(number), Answer { condition, source, at: minute(at) })
}

pub fn miss(edit tree: Tree, number: Int, kind: Miss, volunteer: Int, at: Int = 0) {
  tree.report_miss(id(number), kind, neighbor(volunteer), minute(at))
}

pub fn check_in(edit tree: Tree, numbers: [Int], at: Int = 0) {
  for number in numbers { report(edit tree, number, :safe, :own_message, at) }
}

// Checks a household in, with an offer to call and to walk.
pub fn enlist_walker(edit tree: Tree, number: Int, max_meters: u32 = 1000) {
  check_in(edit tree, [number])
  tree.report_offer(id(number), Offer { will_call: true, will_visit: true, max_meters })
}

// Household 1 is safe, and the others up to `count` wait for a call. There has been no plan.
pub fn tree_with_caller(policy: Policy = Policy {}, count: Int = 2) -> Tree {
  var tree = tree_of(count, policy)
  check_in(edit tree, [1])
  tree
}

// Household 1 will walk, and `door` waits for a knock. There has been no plan.
pub fn tree_with_walker(policy: Policy = Policy {}, door: Int = 2, max_meters: u32 = 1000) -> Tree {
  var tree = tree_of(1, policy)
  tree.sign_up(phoneless(door))
  enlist_walker(edit tree, 1, max_meters)
  tree
}

// Household 1 reports that it saw another safe.
pub fn see(edit tree: Tree, number: Int, at: Int) {
  report(edit tree, number, :safe, :visit(neighbor(1)), at)
}

// The same, and then expects a plan at that time to be empty.
pub fn see_quietly(edit tree: Tree, number: Int, at: Int) {
  see(edit tree, number, at)
  expect_empty_plans(edit tree, [at])
}

// Plans, and returns the messages, as in "1 calls 2 3; 4 stops; 5 visits 7 by 5 6, 8 by 7".
pub fn plan(edit tree: Tree, at: Int = 0) -> Text {
  tree.plan(minute(at)).assignments.map(describe).join("; ")
}

pub const empty_plan = Plan { assignments: [], gone_silent: [], warnings: [] }

pub fn expect_empty_plans(edit tree: Tree, minutes: [Int]) {
  for at in minutes { expect tree.plan(minute(at)) == empty_plan }
}

fn describe(assignment: Assignment) -> Text {
  task = match assignment.task {
    :nothing => "stops"
    :calls(ids) => "calls {ids.map(each => "{Int(each)}").join(" ")}"
    :visit(round) => "visits {round.doors.map(describe_door).join(", ")}"
  }

  "{Int(assignment.volunteer)} {task}"
}

fn describe_door(door: Door) -> Text {
  "{Int(door.household)} by {door.route.legs.map(leg => "{Int(leg.street)}").join(" ")}"
}

// Returns each unreached household and its holder, as in "2:1 3:coordinator".
pub fn holders(tree: Tree) -> Text {
  rows = tree.unreached().map(row => match row.holder {
    :coordinator => "{Int(row.household)}:coordinator"
    :neighbor(holder) => "{Int(row.household)}:{Int(holder)}"
  })

  rows.join(" ")
}

pub fn stranded(tree: Tree) -> List<Int> {
  tree.unreached().filter(row => row.is_stranded).map(row => Int(row.household))
}

pub fn needing_help(tree: Tree) -> List<Int> { tree.needing_help().map(row => Int(row.household)) }

// On the loop, household 1 lives at place 0 and has offered to walk. The other four have no phone.
pub fn tree_with_doors(
  policy: Policy = Policy {},
  max_meters: u32 = 700,
  early_ones: [Int] = [],
  third_street: u32 = 200,
) -> Tree {
  var tree = Tree.new(loop_streets(third_street), policy)
  tree.sign_up(Household { ..household(1), place: PlaceId(0) })
  for (number, place) in [(2, 1), (3, 3), (4, 2), (5, 1)] {
    tree.sign_up(Household {
      ..phoneless(number),
      place: PlaceId(place),
      is_early: early_ones.has(number),
    })
  }

  enlist_walker(edit tree, 1, max_meters)
  tree
}

pub const whole_round = "1 visits 2 by 1, 5 by , 4 by 2, 3 by 3"

// Household 1 was sent to all four doors at minute 0.
pub fn tree_with_round() -> Tree {
  var tree = tree_with_doors()
  expect plan(edit tree) == whole_round
  tree
}

// It then saw 2 at minute 9 and 5 at minute 10, which are both 500 meters from its home. It has 4
// and then 3 left, and was sent home by street 4.
pub fn tree_halfway() -> Tree {
  var tree = tree_with_round()
  see_quietly(edit tree, 2, 9)
  see_quietly(edit tree, 5, 10)
  tree
}

pub fn round_of(tree: Tree) -> Round {
  :visit(round) = tree.task_of(id(1)) else panic("household 1 has no round")
  round
}

// A plan that has nothing but a message to stop for household 1.
pub const stop_plan = Plan {
  ..empty_plan,
  assignments: [Assignment { volunteer: id(1), task: :nothing }],
}

pub fn warning(volunteer: Int, closed: [Int], route: Route?) -> Warning {
  Warning {
    volunteer: id(volunteer),
    closed_streets: closed.map(street => StreetId(street)),
    route,
  }
}

// Returns a plan such as `empty_plan` or `stop_plan`, with a warning for household 1.
pub fn with_warning(base: Plan, closed: [Int], route: Route?) -> Plan {
  Plan { ..base, warnings: [warning(1, closed, route)] }
}
