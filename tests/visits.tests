import ../households { Household, Offer }
import ../streets { PlaceId }
import ./helpers {
  check_in, early, enlist_walker, holders, household, id, miss, neighbor, phoneless, plan, report,
  tree_of,
}
import ../tasks { Door, Round }

test "two failed calls lead to a knock, and the visitor's report settles it" {
  var tree = tree_of(2)
  enlist_walker(edit tree, 1)
  for at in [0, 10] {
    expect plan(edit tree, at) == "1 calls 2"
    miss(edit tree, 2, :no_answer, 1, at)
  }

  expect plan(edit tree, 10) == "1 visits 2 by 1"
  report(edit tree, 2, :safe, :visit(neighbor(1)), 15)
  expect plan(edit tree, 15) == "" and holders(tree) == ""
}

test "a visit to one door comes back by its route backwards, and is twice as long" {
  var tree = tree_of(1)
  tree.sign_up(phoneless(3))
  enlist_walker(edit tree, 1)
  _ = plan(edit tree)
  route = tree.route(PlaceId(1), PlaceId(3)) else panic("the ring is open")
  door = Door { household: id(3), route, way_home: route.reversed() }
  expect tree.task_of(id(1)) == :visit(Round { from: id(1), doors: [door], meters: 400 })
}

test "a door that nobody opens stays unreached, and is tried again an hour later" {
  var tree = tree_of(1)
  tree.sign_up(phoneless(9))
  enlist_walker(edit tree, 1)
  expect plan(edit tree) == "1 visits 9 by 10 9"
  miss(edit tree, 9, :nobody_home, 1, 5)
  expect plan(edit tree, 5) == ""
  expect plan(edit tree, 64) == "" and holders(tree) == "9:coordinator"
  expect tree.unreached()[0].failed_visits == 1
  expect plan(edit tree, 65) == "1 visits 9 by 10 9"
}

test "a household that no caller can talk to gets a knock" {
  var tree = tree_of(1)
  tree.sign_up(Household { ..household(2), languages: ["vi"] })
  enlist_walker(edit tree, 1)
  expect plan(edit tree) == "1 visits 2 by 1"
}

test "the nearest walker goes, unless another shares the household's language" {
  var tree = tree_of(2)
  tree.sign_up(Household { ..household(7), languages: ["es"] })
  for number in [1, 2, 7] { enlist_walker(edit tree, number) }
  (language, wanted) =
    each(("en", "2 visits 3 by 2"), ("vi", "2 visits 3 by 2"), ("es", "7 visits 3 by 6 5 4 3"))
  tree.sign_up(Household { ..phoneless(3), languages: [language] })
  expect plan(edit tree) == wanted
}

test "nobody walks without offering, or farther than they offered" {
  var tree = tree_of(1)
  tree.sign_up(phoneless(3))
  check_in(edit tree, [1])
  expect plan(edit tree) == ""
  enlist_walker(edit tree, 1, 199)
  expect plan(edit tree) == ""
  enlist_walker(edit tree, 1, 200)
  expect plan(edit tree) == "1 visits 3 by 1 2"
  tree.report_offer(
    id(1),
    each(Offer { will_visit: true, max_meters: 199 }, Offer { max_meters: 200 }),
  )
  expect plan(edit tree) == "1 stops"
}

test "a walker is used for a knock before calls" {
  var tree = tree_of(3)
  tree.sign_up(phoneless(4))
  enlist_walker(edit tree, 1)
  check_in(edit tree, [2])
  expect plan(edit tree) == "1 visits 4 by 1 2 3; 2 calls 3"
}

test "a silent visitor is given time for the walk, and then replaced" {
  var tree = tree_of(2)
  tree.sign_up(phoneless(5))
  for number in [1, 2] { enlist_walker(edit tree, number) }
  expect plan(edit tree) == "2 visits 5 by 2 3 4"
  expect plan(edit tree, 29) == ""
  expect plan(edit tree, 30) == "2 stops; 1 visits 5 by 1 2 3 4"
}

test "an early knock takes a walker off ordinary calls, with a fresh timer" {
  var tree = tree_of(2)
  enlist_walker(edit tree, 1)
  expect plan(edit tree) == "1 calls 2"
  tree.sign_up(Household { ..early(4), has_phone: false })
  expect plan(edit tree, 19) == "1 visits 4 by 1 2 3"
  expect plan(edit tree, 48) == "" and holders(tree) == "4:1 2:coordinator"
}

test "a visitor who has set out isn't turned back for an early household" {
  var tree = tree_of(1)
  tree.sign_up(phoneless(2))
  enlist_walker(edit tree, 1)
  _ = plan(edit tree)
  tree.sign_up(Household { ..early(3), has_phone: each(true, false) })
  expect plan(edit tree) == "" and holders(tree) == "3:coordinator 2:1"
}
