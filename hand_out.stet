// Gives the households that are waiting to the volunteers who can take them.

part of phonetree

// What a plan knows about the households that wait for a volunteer.
data Outlook {
  // The coordinator's households that nobody can phone, and those of them that are due a knock, in
  // the order of the queue. Handing out work adds none to either, since it only takes back calls.
  unphoned: Set<HouseholdId>,
  knocks: List<HouseholdId>,
  // Looking for a volunteer is slow, and in a bad storm there's none for thousands of households.
  // So each look that fails rules out all the others that would. No caller who has room speaks any
  // language but these, and nobody who could set out would walk to a home that's too far.
  languages: List<Text>,
  too_far: Set<HouseholdId> = Set(),
}

fn Tree.hand_out(edit self, now: Moment) {
  claim identical(self, Tree { ..old self, roster: @roster })
  claim every id: HouseholdId { not @is_passed_over(id, now, old self) }
  claim @keeps_work_under_way(old self) and @gives_only_due(old self, now)
  claim @makes_fair_rounds(old self, now)

  crew = @crew()
  available = crew.filter(volunteer => not @roster.is_walking_home(volunteer))
  free = available.filter(volunteer => @roster.is_free(volunteer))
  spoken = @callers_languages(crew)
  queue = @queue(spoken)
  var outlook = @outlook(queue, spoken, now)
  for at, id in queue {
    invariant @is_partway(old self, queue, at, outlook, now)
    invariant every volunteer in available { free.has(volunteer) or not @roster.is_free(volunteer) }

    if @roster.holder_of(id) is not :coordinator { continue }

    // Only an early household goes to someone who's busy, so that a caller usually gets one message
    // for a list, and can see its end.
    volunteers = if @is_early(id) { available } else { free }
    spec before = self
    spec foreseen = outlook
    proof @turn_starts(old self, queue, at, outlook, now)
    if outlook.unphoned.has(id) {
      @try_knock(id, volunteers, edit outlook, now)
    } else {
      @try_call(id, volunteers, edit outlook, now)
    }

    proof @turn_ends(before, old self, queue, at, foreseen, outlook, now)
  }

  proof @rounds_are_fair(old self, outlook.unphoned, outlook.knocks, now)
}

// Returns the outlook at the start of a plan.
fn Tree.outlook(self, queue: [HouseholdId], take spoken: List<Text>, now: Moment) -> Outlook {
  proved require every id: HouseholdId { queue.has(id) == @is_unreached(id) }
  proved require @lists_languages(spoken)
  claim @lists_knocks(result.unphoned, result.knocks, now)
  claim result.languages == spoken and result.too_far.is_empty()

  var unphoned = Set<HouseholdId>(), knocks = List<HouseholdId>()
  for at, id in queue {
    invariant every other: HouseholdId {
      unphoned.has(other)
        == (queue[..at].has(other)
          and @roster.holder_of(other) is :coordinator
          and @needs_visitor(other))
    }

    invariant every other: HouseholdId {
      knocks.has(other)
        == (unphoned.has(other) and @has_knocks_left(other) and @is_knock_due(other, now))
    }

    if @roster.holder_of(id) is not :coordinator or @can_be_phoned(id, spoken) { continue }
    unphoned.add(id)
    if @home(id).is_due_a_visit(@policy, now) { knocks.push(id) }
  }

  Outlook { unphoned, knocks, languages: spoken }
}

// Gives a household a caller, if it's due a call and one has room.
fn Tree.try_call(
  edit self,
  id: HouseholdId,
  volunteers: [HouseholdId],
  edit outlook: Outlook,
  now: Moment,
) {
  proved require @is_turn_of(id, outlook, now) and not outlook.unphoned.has(id)
  proved require @lists_volunteers(id, volunteers)
  claim @took_turn(old self, id, old outlook, now) and @narrows(outlook, old outlook, id)

  home = @home(id)
  if not home.is_due_a_call(@policy, now) or not home.speaks_any(outlook.languages) { return }
  @find_caller(id, volunteers)
  if @roster.holder_of(id) is :coordinator { @rule_out_calls(edit outlook, id, volunteers) }
}

// Gives a household a visitor, if it's due a knock and one can go.
fn Tree.try_knock(
  edit self,
  id: HouseholdId,
  volunteers: [HouseholdId],
  edit outlook: Outlook,
  now: Moment,
) {
  proved require @is_turn_of(id, outlook, now) and outlook.unphoned.has(id)
  proved require @lists_volunteers(id, volunteers)
  claim @took_turn(old self, id, old outlook, now) and @narrows(outlook, old outlook, id)

  if not @home(id).is_due_a_visit(@policy, now) or outlook.too_far.has(id) { return }
  @find_visitor(id, volunteers, outlook.knocks, now)
  if @roster.holder_of(id) is :coordinator { @rule_out_knocks(edit outlook, id, volunteers) }
}

// Goes by the callers who have room for this household. Volunteers only get busier as a plan goes
// on, and early households come first, so the others have no room for any later one either.
fn Tree.rule_out_calls(self, edit outlook: Outlook, id: HouseholdId, volunteers: [HouseholdId]) {
  proved require @lists_volunteers(id, volunteers)
  claim @narrows(outlook, old outlook, id)

  callers = volunteers.filter(volunteer => @has_room_for_call(volunteer, id))
  outlook.languages = @callers_languages(callers)
}

// In the same way, goes by the walkers who could set out for this household.
fn Tree.rule_out_knocks(self, edit outlook: Outlook, id: HouseholdId, volunteers: [HouseholdId]) {
  proved require @lists_volunteers(id, volunteers)
  claim @narrows(outlook, old outlook, id)

  visitors = volunteers.filter(volunteer => @could_set_out(volunteer, id))
  outlook.too_far = @out_of_range(outlook.knocks, visitors)
}
