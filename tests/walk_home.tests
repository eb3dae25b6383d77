// A visitor's walk back from the door.

import ../households { Household }
import ../phonetree { Plan, Tree }
import ../policy { Policy }
import ../streets { PlaceId, StreetId, Stretch }
import ./helpers {
  enlist_walker, holders, household, minute, neighbor, phoneless, plan, report, stranded,
}

fn stretch(street: Int, from: Int, to: Int, meters: u32) -> Stretch {
  Stretch { street: StreetId(street), from: PlaceId(from), to: PlaceId(to), meters }
}

// Places 0, 1 and 2 make a triangle, and place 3 is next door to 0.
fn triangle() -> List<Stretch> {
  [stretch(1, 0, 1, 600), stretch(2, 1, 2, 500), stretch(3, 2, 0, 400), stretch(4, 0, 3, 20)]
}

// Household 1 lives at place 0, and was sent to 2's door at minute 0. Household 3 is next.
fn tree_with_visitor(
  streets: List<Stretch> = triangle(),
  max_meters: u32 = 700,
  door: Int = 1,
) -> Tree {
  var tree = Tree.new(streets, Policy {})
  tree.sign_up(Household { ..household(1), place: PlaceId(0) })
  tree.sign_up(Household { ..phoneless(2), place: PlaceId(door), is_early: true })
  tree.sign_up(phoneless(3))
  enlist_walker(edit tree, 1, max_meters)
  expect plan(edit tree) == if door == 0 { "1 visits 2 by " } else { "1 visits 2 by 1" }
  tree
}

fn report_from_door(edit tree: Tree, at: Int) {
  report(edit tree, 2, :safe, :visit(neighbor(1)), at)
}

const empty_plan = Plan { assignments: [], gone_silent: [] }

fn expect_empty_plans(edit tree: Tree, minutes: [Int]) {
  for at in minutes { expect tree.plan(minute(at)) == empty_plan }
}

test "a visitor gets the next door once they're home, and isn't found silent on the way" {
  var tree = tree_with_visitor([stretch(1, 0, 1, 1500), stretch(4, 0, 3, 20)], 1500)
  report_from_door(edit tree, 25)
  expect_empty_plans(edit tree, [25, 46])
  expect tree.plan(minute(50) - 1s) == empty_plan
  expect holders(tree) == "3:coordinator" and stranded(tree).is_empty()
  expect plan(edit tree, 50) == "1 visits 3 by 4"
}
