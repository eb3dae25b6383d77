import ../households { Answer, Household, Source }
import ../phonetree { HelpNeeded }
import ./helpers { household, id, minute, neighbor, report, tree_of }

test "a household is safe on its own word or a visitor's report" {
  source = each(Source.own_message, :call(neighbor(2)), :visit(neighbor(2)), :visit(:coordinator))
  var tree = tree_of(2)
  report(edit tree, 1, :safe, source, 5)
  expect tree.answer_of(id(1)) == Answer { condition: :safe, source, at: minute(5) }
  expect tree.answer_of(id(2)) is none
}

test "hearsay makes nobody safe, even from the coordinator" {
  var tree = tree_of(2)
  expect report(edit tree, 1, :safe, :hearsay(each(neighbor(2), :coordinator))) fails :only_hearsay
  expect tree.answer_of(id(1)) is none
}

test "word of trouble counts even if it's hearsay, or older than word of safety" {
  var tree = tree_of(3)
  report(edit tree, 1, :safe, :own_message, 9)
  report(edit tree, 3, :safe, :own_message, 9)
  report(edit tree, 1, :needs_help, :hearsay(neighbor(2)), 4)

  answer = Answer { condition: :needs_help, source: :hearsay(neighbor(2)), at: minute(4) }
  expect tree.needing_help() == [HelpNeeded { household: id(1), answer }]
}

test "those who need help are listed in the order that they signed up" {
  var tree = tree_of(0)
  for number in [3, 1, 4, 2] { tree.sign_up(household(number)) }
  for at, number in [1, 2, 3] { report(edit tree, number, :needs_help, :own_message, at) }
  expect tree.needing_help().map(row => Int(row.household)) == [3, 1, 2]
}

test "only later word undoes a need for help" {
  var tree = tree_of(2)
  report(edit tree, 1, :needs_help, :own_message, 10)
  report(edit tree, 1, :needs_help, :own_message, 2)
  expect report(edit tree, 1, :safe, :call(neighbor(2)), each(5, 10)) fails :outdated
  expect tree.needing_help().size == 1

  report(edit tree, 1, :safe, :own_message, 11)
  expect tree.needing_help().is_empty()
}

test "a report about a stranger, or from one, is refused" {
  var tree = tree_of(1)
  expect report(edit tree, 7, :safe, :own_message) fails :unknown_household(id(7))
  expect report(edit tree, 1, :safe, :visit(neighbor(8))) fails :unknown_household(id(8))
}

test "a household signs up once, with a language" {
  var tree = tree_of(1)
  expect tree.sign_up(household(1)) fails :already_signed_up
  expect tree.sign_up(Household { ..household(2), languages: [] }) fails :no_language
}
