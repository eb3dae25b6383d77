// Takes one answer for all the households at a place.

part of phonetree

// Records an answer as `report_answer` does, and then for each other household at the same place
// that's still unreached, in the order that they signed up. Returns those that it was taken for, in
// that order. It only makes the others safe if it's a visitor's report, and they still have to
// answer or offer to become callers.
export fn Tree.report_building(edit self, id: HouseholdId, answer: Answer) -> List<HouseholdId>
    fails Refusal {
  @report_answer(id, answer)
  if not answer.covers_neighbors() { return [id] }

  others = @unreached_at(@home(id).household.place)
  for other in others { @share_answer(other, answer) }
  [id] + others
}

fn Tree.unreached_at(self, place: PlaceId) -> List<HouseholdId> {
  @homes.filter_map((id, home) => {
    if home.household.place == place and home.is_unreached() { id } else { none }
  })
}

// An unreached household has no task, so there's none to call off if it needs help.
fn Tree.share_answer(edit self, id: HouseholdId, answer: Answer) {
  proved require @is_unreached(id) and answer.covers_neighbors()

  @cross_off(id, answer.source.reporter(), answer.at, @roster.visitor_to(id))
  @homes[id].record_shared(answer)
}
