// Takes one answer for all the households at a place.

part of phonetree

// Records an answer as `report_answer` does, and then for the other households at the same place,
// in the order that they signed up. Returns those that it was taken for, in that order. A need for
// help goes to them all. "Safe" only goes to those that are unreached, and only if it's a visitor's
// report. Apart from that visitor, they still have to answer or offer to become callers.
export fn Tree.report_building(edit self, id: HouseholdId, answer: Answer) -> List<HouseholdId>
    fails Refusal {
  // It's refused just when the named household's answer would be.
  claim fails == (old self).refuses(id, answer)
  claim if fails { identical(self, old self) }

  claim if succeeds {
    result == [id] + (old @homes).keys().filter(other => (old self).shares(other, id, answer))
  }

  // Each counts in turn as a report of its own.
  claim if succeeds { @counts_each(old self, result, answer) }
  claim if succeeds {
    every other: HouseholdId {
      if (old self).shares(other, id, answer) {
        @answer_of(other) == (old self).answer_after(other, answer)
      }
    }
  }

  // Once a building needs help, so does everyone there, and no "safe" from before can undo that.
  claim if succeeds and answer.condition is :needs_help {
    every other: HouseholdId {
      if @place_of(other) == @place_of(id) { @needs_help(other) and @is_outdated(other, answer) }
    }
  }

  // No answer changes at another place, and "safe" replaces none but the named household's.
  claim every other, was in old @homes {
    is_elsewhere = (old self).place_of(id) != was.household.place
    is_kept = answer.condition is :safe and other != id and was.answer is not none
    if is_elsewhere or is_kept { @answer_of(other) == was.answer }
  }

  // Nobody becomes safe on a neighbor's word, or is taken to be in touch because of it.
  claim every other, was in old @homes {
    if other != id and not was.is_safe() and @homes[other].is_safe() { answer.source is :visit(_) }
  }

  claim every other, was in old @homes {
    is_fresh_word = (old self).is_fresh_word(other, answer, is_named: other == id)
    (succeeds and result.has(other) and is_fresh_word) or @homes[other].contact == was.contact
  }

  claim if succeeds
      and (old self).is_fresh_word(id, answer, is_named: true)
      and answer.condition is :safe {
    @is_on_duty(id)
  }

  // A reporter whose own household is taken to be safe goes on duty, whoever they named.
  claim if succeeds {
    every other in result {
      if (old self).reports_itself_safe(other, answer) { @is_on_duty(other) }
    }
  }

  @check_answer(id, answer)
  ids = [id] + @covered_neighbors(id, answer)
  prove every each: HouseholdId { ids.has(each) == (each == id or @shares(each, id, answer)) }
  prove every at, each in ids { not ids[..at].has(each) }
  for at, other in ids {
    invariant @counts_each(old self, ids[..at], answer)
    invariant every each: HouseholdId {
      ids[..at].has(each) or identical(@homes.get(each), (old @homes).get(each))
    }

    invariant every each in ids[..at] { @answer_of(each) == (old self).answer_after(each, answer) }

    invariant every each in ids[..at] {
      if (old self).is_fresh_word(each, answer, is_named: each == id) {
        answer.condition is not :safe or @is_on_duty(each)
      } else {
        @homes.get(each)?.contact == (old @homes).get(each)?.contact
      }
    }

    invariant every each, was in old @homes {
      @homes.get(each) is some(home)
        and home.has_same_misses(was)
        and (home.household, home.offer) == (was.household, was.offer)
    }

    invariant @homes.keys() == old @homes.keys()

    spec before = self
    @take_answer(other, answer, is_named: other == id)
    proof @counts_one_more(before, old self, ids[..at], other, answer)
  }

  ids
}

fn Tree.covered_neighbors(self, named: HouseholdId, answer: Answer) -> List<HouseholdId> {
  claim result == @homes.keys().filter(id => @shares(id, named, answer))
  claim every id: HouseholdId { result.has(id) == @shares(id, named, answer) }
  claim every at, id in result { not result[..at].has(id) }

  place = @home(named).household.place
  var found = List<HouseholdId>()
  for id, home in @homes {
    if id != named and home.household.place == place and home.is_covered_by(answer) {
      found.push(id)
    }
  }

  found
}
