// Takes one answer for all the households at a place.

part of phonetree

// Records an answer as `report_answer` does, and then for each other household at the same place
// that's still unreached, in the order that they signed up. Returns those that it was taken for, in
// that order. It only makes the others safe if it's a visitor's report, and they still have to
// answer or offer to become callers.
export fn Tree.report_building(edit self, id: HouseholdId, answer: Answer) -> List<HouseholdId>
    fails Refusal {
  // It's refused just when the named household's answer would be.
  claim fails == (old self).refuses(id, answer)
  claim if fails { identical(self, old self) }

  claim if succeeds {
    result == [id] + (old @homes).keys().filter(other => (old self).shares(other, id, answer))
  }

  // Each counts in turn as a report of its own.
  claim if succeeds { @counts_each(old self, result, answer) }
  claim if succeeds {
    every other: HouseholdId {
      if (old self).shares(other, id, answer) { @answer_of(other) == answer }
    }
  }

  // Once a building needs help, so does everyone there, and no "safe" from before can undo that.
  claim if succeeds and answer.condition is :needs_help {
    every other: HouseholdId {
      if @place_of(other) == @place_of(id) { @needs_help(other) and @is_outdated(other, answer) }
    }
  }

  // No answer changes at another place, and none is replaced but the named household's.
  claim every other, was in old @homes {
    is_elsewhere = (old self).place_of(id) != was.household.place
    if is_elsewhere or (other != id and was.answer is not none) { @answer_of(other) == was.answer }
  }

  // Nobody becomes safe on a neighbor's word, or is taken to be in touch because of it.
  claim every other, was in old @homes {
    if other != id and not was.is_safe() and @homes[other].is_safe() { answer.source is :visit(_) }
  }

  claim every other, was in old @homes {
    is_heard = succeeds and other == id and (old self).is_fresh_word(id, answer)
    is_heard or @homes[other].contact == was.contact
  }

  claim if succeeds and (old self).is_fresh_word(id, answer) and answer.condition is :safe {
    @is_on_duty(id)
  }

  @report_answer(id, answer)
  prove @counts_answer(old self, id, answer)
  if not answer.covers_neighbors() { return [id] }

  others = @unreached_at(@home(id).household.place)
  prove others == (old @homes).keys().filter(other => (old self).shares(other, id, answer))
  spec named = self
  for at, other in others {
    invariant @counts_each(old self, [id] + others[..at], answer)
    invariant every each: HouseholdId {
      @answer_of(each) == if others[..at].has(each) { answer } else { named.answer_of(each) }
    }

    invariant every each, was in named.homes {
      @homes.get(each) is some(home)
        and home.has_same_misses(was)
        and (home.household, home.offer, home.contact) == (was.household, was.offer, was.contact)
    }

    invariant @homes.keys() == old @homes.keys()

    spec before = self
    @share_answer(other, answer)
    proof @counts_one_more(before, old self, [id] + others[..at], other, answer)
  }

  [id] + others
}

fn Tree.unreached_at(self, place: PlaceId) -> List<HouseholdId> {
  claim result == @homes.keys().filter(id => @is_unreached(id) and @place_of(id) == place)
  claim every id: HouseholdId {
    result.has(id) == (@is_unreached(id) and @place_of(id) == place)
  }

  claim every at, id in result { not result[..at].has(id) }

  var found = List<HouseholdId>()
  for id, home in @homes {
    if home.household.place == place and home.is_unreached() { found.push(id) }
  }

  found
}

// An unreached household has no task, so there's none to call off if it needs help.
fn Tree.share_answer(edit self, id: HouseholdId, answer: Answer) {
  proved require @is_unreached(id) and answer.covers_neighbors()
  claim @counts_answer(old self, id, answer)
  claim @keeps_homes_except(old self, id)
  claim @answer_of(id) == answer and @homes[id].contact == old @homes[id].contact

  visitor = @roster.visitor_to(id)
  prove every volunteer: HouseholdId { visitor == volunteer or @last_door(volunteer, id) is none }
  prove if @task_of(id) is :visit(round) { @task_of(id).has(round.doors[0].household) }
  prove @task_of(id) is not :visit(_)
  @cross_off(id, answer.source.reporter(), answer.at, visitor)
  prove every volunteer: HouseholdId { @follows_answer(old self, volunteer, id, answer, false) }
  prove @follows_answer(old self, id, id, answer, true)
  @homes[id].record_shared(answer)
  proof rounds_stay_true(old @homes, @homes, @streets.stretches)
}

proof fn Tree.counts_one_more(
  self,
  before: Tree,
  start: Tree,
  ids: [HouseholdId],
  id: HouseholdId,
  answer: Answer,
) {
  require before.counts_each(start, ids, answer) and @counts_answer(before, id, answer)
  claim @counts_each(start, ids + [id], answer)
}
