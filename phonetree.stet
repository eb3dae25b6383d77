// Decides who should call or visit whom after a storm. The daemon keeps the messages and the clock,
// and tells a Tree what it hears.

// A panic would end the daemon, so every index and sum has to be proved.
must only panic explicitly

import ./households { Answer, Home, Household, HouseholdId, Person, Refusal }

// One neighborhood's check-in after one storm.
pub type Tree { homes: Map<HouseholdId, Home> = Map() }
  // Nothing but a reported answer changes what a household is known to have said.
  claim every method except [report_answer] {
    every id: HouseholdId { @answer_of(id) == (old self).answer_of(id) }
  }
  // Nobody who signed up is ever dropped.
  claim every method {
    every id, _ in old @homes { @homes.has(id) }
  }

export fn Tree.new() -> Tree { Tree {} }

// Adds a household, which starts out unreached. It may join at any time.
export fn Tree.sign_up(edit self, household: Household) fails Refusal {
  claim fails == (old @homes.has(household.id) or household.languages.is_empty())
  claim if succeeds { @is_unreached(household.id) } else { identical(self, old self) }

  if @homes.has(household.id) { fail :already_signed_up }
  if household.languages.is_empty() { fail :no_language }
  @homes[household.id] = Home.new(household)
}

// Records that a household is safe or needs help.
export fn Tree.report_answer(edit self, id: HouseholdId, answer: Answer) fails Refusal {
  claim if fails { identical(self, old self) }
  claim every other: HouseholdId {
    other == id or @answer_of(other) == (old self).answer_of(other)
  }

  claim if succeeds {
    @answer_of(id) is some(kept) and kept.condition == answer.condition
  }

  // Hearsay makes nobody safe, and a late message can't hide a need for help.
  claim if succeeds and answer.condition is :safe {
    answer.source is not :hearsay(_)
      and not ((old self).answer_of(id) is some(last)
        and last.condition is :needs_help
        and last.at >= answer.at)
  }

  if answer.source.reporter() is :neighbor(reporter) and not @homes.has(reporter) {
    fail :unknown_household(reporter)
  }

  edit home = @homes.get(id) else fail :unknown_household(id)
  home.record(answer)
}

// Returns the answer that stands for a household, or none if it's unreached or never signed up.
export fn Tree.answer_of(self, id: HouseholdId) -> Answer? { (try @homes.get(id)).answer }

pub data HelpNeeded { household: HouseholdId, answer: Answer }

// Returns the households that need help, in the order they signed up. They're the coordinator's.
export fn Tree.needing_help(self) -> List<HelpNeeded> {
  var found = List<HelpNeeded>()
  for id, home in @homes {
    if home.answer is some(answer) and answer.condition is :needs_help {
      found.push(HelpNeeded { household: id, answer })
    }
  }

  found
}

fn Tree.is_unreached(self, id: HouseholdId) -> Bool {
  @homes.get(id) is some(home) and home.is_unreached()
}
