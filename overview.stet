// What the daemon and the coordinator can ask about a tree.

part of phonetree

// Returns what a volunteer has left to do.
export fn Tree.task_of(self, volunteer: HouseholdId) -> Task { @roster.task_of(volunteer) }

// Returns the shortest walk along open streets. A tree doesn't know where a visitor is, so use this
// for one who says where they are and asks the way home.
export fn Tree.route(self, from: PlaceId, to: PlaceId) -> Route? {
  claim if result is some(route) { route.leads(from, to, @streets.stretches) }
  claim if result is some(route) {
    every leg in route.legs { not @streets.closed.has(leg.street) }
  }

  @streets.route(from, to)
}

// Returns the answer that stands for a household, or none if it's unreached or never signed up.
export fn Tree.answer_of(self, id: HouseholdId) -> Answer? { (try @homes.get(id)).answer }

pub data HelpNeeded { household: HouseholdId, answer: Answer }

// Returns the households that need help, in the order they signed up. They're the coordinator's.
export fn Tree.needing_help(self) -> List<HelpNeeded> {
  // It has each household that needs help, once and in order, with the answer that says so.
  claim result.map(row => row.household) == @homes.keys().filter(id => @needs_help(id))
  claim every row in result { @answer_of(row.household) == row.answer }

  var found = List<HelpNeeded>()
  for id, home in @homes {
    if home.answer is some(answer) and answer.condition is :needs_help {
      found.push(HelpNeeded { household: id, answer })
    }
  }

  found
}

pub data Unreached {
  household: HouseholdId,
  is_early: Bool,
  holder: Person,
  // It has no phone, phoning it has been given up, or there are callers on duty and none of them
  // shares a language with it.
  needs_knock: Bool,
  // It's up to the coordinator. No volunteer can phone it, and either none can walk there or
  // knocking has been given up. Volunteers who are busy count as able.
  is_stranded: Bool,
  failed_calls: Int,
  failed_visits: Int,
}

// Returns every household that has no answer yet, in the order that they're to be checked.
export fn Tree.unreached(self) -> List<Unreached> {
  // Nobody is left out, and each is in the task of the volunteer who's named and of no other.
  claim every id: HouseholdId { result.any(row => row.household == id) == @is_unreached(id) }
  claim result.size == @homes.count((_, home) => home.answer is none)
  claim every row in result {
    every volunteer: HouseholdId {
      @task_of(volunteer).has(row.household) == (row.holder == :neighbor(volunteer))
    }
  }

  // Those who asked to be checked early are at the top.
  claim @has_early_first(result.map(row => row.household))

  // A household that no call will reach doesn't wait behind the calls.
  claim @has_knocks_first(result.map(row => row.household))

  // The coordinator is shown each household that no volunteer could call or visit, and no other.
  claim every row in result { row.is_stranded == @is_stranded(row.household) }

  // Each row tells the truth about its household.
  claim every row in result {
    home = @homes[row.household]
    row.is_early == home.household.is_early
      and row.needs_knock == @needs_knock(row.household)
      and row.failed_calls == home.calls.count
      and row.failed_visits == home.visits.count
  }

  crew = @crew()
  spoken = @callers_languages(crew)
  has_caller = @homes.any((_, home) => home.is_caller())
  queue = @queue(spoken)
  too_far = @out_of_range(queue, crew)
  prove every id in queue {
    too_far.has(id) == every volunteer: HouseholdId { not @could_walk_to(volunteer, id) }
  }

  prove @lists_languages(spoken)
  prove has_caller == @has_caller()
  queue.map(id => {
    home = @home(id)
    is_call = @can_be_phoned(id, spoken)
    Unreached {
      household: id,
      is_early: home.household.is_early,
      holder: @roster.holder_of(id),
      needs_knock: if has_caller { not is_call } else { not home.is_worth_phoning(@policy) },
      is_stranded: not is_call and (too_far.has(id) or not home.is_worth_visiting(@policy)),
      failed_calls: home.calls.count,
      failed_visits: home.visits.count,
    }
  })
}
