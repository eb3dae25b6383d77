// Short ways to set up a neighborhood and to report on it. Households go by plain numbers, and
// times by minutes since the storm.

import ../households { Answer, Condition, Household, HouseholdId, Miss, Person, Source }
import ../phonetree { Tree }
import ../policy { Policy }
import ../roster { Assignment }

pub fn id(number: Int) -> HouseholdId { HouseholdId(number) }

pub fn neighbor(number: Int) -> Person { :neighbor(id(number)) }

pub fn minute(count: Int) -> Moment { Moment.epoch() + 1m * count }

pub fn household(number: Int) -> Household { Household { id: id(number), languages: ["en"] } }

pub fn early(number: Int) -> Household { Household { ..household(number), is_early: true } }

// Returns a tree of ordinary households, numbered from 1.
pub fn tree_of(count: Int) -> Tree {
  var tree = Tree.new(Policy {})
  for number in 1..=count { tree.sign_up(household(number)) }
  tree
}

pub fn report(edit tree: Tree, number: Int, condition: Condition, source: Source, at: Int = 0) {
  tree.report_answer(id(number), Answer { condition, source, at: minute(at) })
}

pub fn miss(edit tree: Tree, number: Int, kind: Miss, volunteer: Int, at: Int = 0) {
  tree.report_miss(id(number), kind, neighbor(volunteer), minute(at))
}

pub fn check_in(edit tree: Tree, numbers: [Int], at: Int = 0) {
  for number in numbers { report(edit tree, number, :safe, :own_message, at) }
}

// Plans, and returns the messages, as in "1 calls 2 3; 4 stops".
pub fn plan(edit tree: Tree, at: Int = 0) -> Text {
  tree.plan(minute(at)).assignments.map(describe).join("; ")
}

fn describe(assignment: Assignment) -> Text {
  task = match assignment.task {
    :nothing => "stops"
    :calls(ids) => "calls {ids.map(each => "{Int(each)}").join(" ")}"
  }

  "{Int(assignment.volunteer)} {task}"
}

// Returns each unreached household and its holder, as in "2:1 3:coordinator".
pub fn holders(tree: Tree) -> Text {
  rows = tree.unreached().map(row => match row.holder {
    :coordinator => "{Int(row.household)}:coordinator"
    :neighbor(holder) => "{Int(row.household)}:{Int(holder)}"
  })

  rows.join(" ")
}
