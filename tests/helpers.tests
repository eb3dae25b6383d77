// Short ways to set up a neighborhood and to report on it. Households go by plain numbers, and
// times by minutes since the storm.

import ../households { Answer, Condition, Household, HouseholdId, Person, Source }
import ../phonetree { Tree }

pub fn id(number: Int) -> HouseholdId { HouseholdId(number) }

pub fn neighbor(number: Int) -> Person { :neighbor(id(number)) }

pub fn minute(count: Int) -> Moment { Moment.epoch() + 1m * count }

pub fn household(number: Int) -> Household { Household { id: id(number), languages: ["en"] } }

// Returns a tree of ordinary households, numbered from 1.
pub fn tree_of(count: Int) -> Tree {
  var tree = Tree.new()
  for number in 1..=count { tree.sign_up(household(number)) }
  tree
}

pub fn report(edit tree: Tree, number: Int, condition: Condition, source: Source, at: Int = 0) {
  tree.report_answer(id(number), Answer { condition, source, at: minute(at) })
}
