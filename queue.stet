// The order in which households are checked, which depends on who is on duty to phone them.

part of phonetree

// Returns the unreached households, in the order that they're to be checked.
fn Tree.queue(self, spoken: [Text]) -> List<HouseholdId> {
  proved require @lists_languages(spoken)
  claim every id: HouseholdId { result.has(id) == @is_unreached(id) }
  claim result.size == @homes.count((_, home) => home.answer is none)
  claim @has_early_first(result) and @has_knocks_first(result)

  unreached = @homes.filter_map((id, home) => if home.is_unreached() { id } else { none })

  // Knocks come before calls, or the calls would use up the few who can walk. But a door that has
  // been tried comes after everyone who hasn't been visited.
  unreached.sorted_by(id => {
    home = @home(id)
    (
      not home.household.is_early,
      home.visits.count,
      home.is_worth_phoning(@policy),
      home.can_be_phoned(@policy, spoken),
      home.calls.count,
    )
  })
}

// Returns the households that are on duty, in the order that they signed up.
fn Tree.crew(self) -> List<HouseholdId> {
  claim every id: HouseholdId { result.has(id) == @is_on_duty(id) }

  @homes.filter_map((id, home) => if home.is_on_duty() { id } else { none })
}

// Returns the languages of the callers among these volunteers, so that a household needn't be tried
// against each caller.
fn Tree.callers_languages(self, volunteers: [HouseholdId]) -> List<Text> {
  claim every id: HouseholdId {
    @can_be_phoned(id, result) == any volunteer in volunteers { @may_call(volunteer, id) }
  }

  var spoken = List<Text>()
  for at, volunteer in volunteers {
    invariant every tag in spoken {
      any caller in volunteers { @calls_in(caller, tag) }
    }

    invariant every caller in volunteers[..at] {
      every tag: Text {
        if @calls_in(caller, tag) { spoken.has(tag) }
      }
    }

    home = @home(volunteer)
    if home.is_caller() { add_new_tags(edit spoken, home.household.languages) }
  }

  spoken
}

fn add_new_tags(edit known: List<Text>, tags: [Text]) {
  claim every tag: Text { known.has(tag) == ((old known).has(tag) or tags.has(tag)) }

  for tag in tags {
    if not known.has(tag) { known.push(tag) }
  }
}

fn Tree.can_be_phoned(self, id: HouseholdId, spoken: [Text]) -> Bool {
  @homes.get(id) is some(home) and home.can_be_phoned(@policy, spoken)
}
