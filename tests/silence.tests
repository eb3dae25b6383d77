import ../households { Household, Offer, Source }
import ../phonetree { Plan, Tree }
import ../policy { Policy }
import ../streets { PlaceId }
import ./helpers {
  check_in, early, expect_empty_plans, holders, household, id, lane, minute, miss, neighbor, plan,
  report, stop_plan, tree_of, tree_with_caller,
}

// Household 1 has been calling 2, 3 and 4 since minute 0.
fn tree_with_full_list(count: Int) -> Tree {
  var tree = tree_with_caller(count: count)
  expect plan(edit tree) == "1 calls 2 3 4"
  tree
}

test "a silent caller's list is handed on" {
  var tree = tree_with_full_list(5)
  check_in(edit tree, [5], 1)
  expect plan(edit tree, 19) == ""
  expect plan(edit tree, 20) == "1 stops; 5 calls 2 3 4"
  expect tree.answer_of(id(1)) is some(answer) and answer.condition is :safe
}

test "with nobody else, the list goes to the coordinator, who hears of it once" {
  var tree = tree_with_full_list(4)
  expect tree.plan(minute(20)).gone_silent == [id(1)]
  expect holders(tree) == "2:coordinator 3:coordinator 4:coordinator"
  expect tree.plan(minute(60)).gone_silent.is_empty()
}

test "a report on the list earns more time" {
  var tree = tree_with_full_list(4)
  source = each(Source.call(neighbor(1)), :visit(neighbor(1)), :hearsay(neighbor(1)))
  report(edit tree, 2, :needs_help, source, 15)
  expect plan(edit tree, 34) == ""
  expect plan(edit tree, 35) == "1 stops"
}

test "nothing else does" {
  var tree = tree_with_full_list(5)
  report(edit tree, 5, :needs_help, :call(neighbor(1)), 15)
  report(edit tree, 4, :needs_help, :own_message, 15)
  check_in(edit tree, [1], 15)
  tree.report_offer(id(1), Offer { will_call: true })
  tree.sign_up(early(6))
  expect plan(edit tree, 15) == "1 calls 6 2 3"
  expect plan(edit tree, 20) == "1 stops"
}

test "a caller who had nothing to do is timed from their new list" {
  var tree = tree_of(1)
  check_in(edit tree, [1])
  expect plan(edit tree) == ""
  tree.sign_up(early(2))
  expect plan(edit tree, 100) == "1 calls 2"
  expect plan(edit tree, 119) == ""
}

test "a silent caller's late report still counts" {
  var tree = tree_with_full_list(5)
  check_in(edit tree, [5])
  _ = plan(edit tree, 20)
  report(edit tree, 2, :needs_help, :call(neighbor(1)), 18)
  expect plan(edit tree, 25) == "5 calls 3 4"
}

test "a silent caller comes back by answering or offering again" {
  var tree = tree_with_full_list(4)
  expect plan(edit tree, 20) == "1 stops"
  if each(true, false) {
    check_in(edit tree, [1], 30)
  } else {
    tree.report_offer(id(1), Offer { will_call: true })
  }

  expect plan(edit tree, 30) == "1 calls 2 3 4"
}

test "a report that's dated far ahead doesn't let a caller keep a list" {
  var tree = tree_with_full_list(4)
  report(edit tree, 2, :needs_help, :call(neighbor(1)), 1_000_000)
  expect plan(edit tree, 5) == ""
  expect plan(edit tree, 25) == "1 stops"
}

test "a report earns more time even if the household has just answered by itself" {
  var tree = tree_with_full_list(4)
  report(edit tree, 2, :needs_help, :own_message, 14)
  report(edit tree, 2, :needs_help, :call(neighbor(1)), 15)
  expect plan(edit tree, 34) == ""
}

test "it earns none once a plan has sent the caller a list without that household" {
  var tree = Tree.new(lane(), Policy {})
  tree.sign_up(Household { ..household(1), place: PlaceId(0) })
  for number in 2..=4 {
    tree.sign_up(Household { ..household(number), place: PlaceId(1) })
  }

  check_in(edit tree, [1])
  expect plan(edit tree) == "1 calls 2 3 4"

  report(edit tree, 2, :needs_help, :own_message, 14)
  expect plan(edit tree, 14) == "1 calls 3 4"
  report(edit tree, 2, :needs_help, :call(neighbor(1)), 15)
  expect_empty_plans(edit tree, [19])
  expect tree.plan(minute(20)) == Plan { ..stop_plan, gone_silent: [id(1)] }
}

test "a report that's dated earlier doesn't wind the caller's timer back" {
  var tree = tree_with_full_list(4)
  miss(edit tree, 2, :dead_line, 1, 15)
  at = each(-1_000_000, 1, 14)
  if each(true, false) {
    report(edit tree, 3, :needs_help, :call(neighbor(1)), at)
  } else {
    miss(edit tree, 3, :dead_line, 1, at)
  }

  expect plan(edit tree, 34) == ""
  expect plan(edit tree, 35) == "1 stops"
}

test "an answer from before a caller went silent doesn't bring them back" {
  var tree = tree_with_full_list(4)
  expect plan(edit tree, 20) == "1 stops"
  report(edit tree, 1, :safe, each(Source.own_message, :call(:coordinator)), each(0, 19))
  expect plan(edit tree, 21) == ""
  expect tree.unreached().all(row => row.is_stranded)

  check_in(edit tree, [1], 20)
  expect plan(edit tree, 22) == "1 calls 2 3 4"
}

test "a caller who was found silent by a clock that was ahead can still come back by answering" {
  var tree = tree_with_full_list(4)
  expect plan(edit tree, 1_000_000) == "1 stops"
  expect plan(edit tree, 1) == ""
  check_in(edit tree, [1], 2)
  expect plan(edit tree, 2) == "1 calls 2 3 4"
}
