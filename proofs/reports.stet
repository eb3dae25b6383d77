// Why a report keeps the rules, and what it does to each volunteer.

part of phonetree

proof fn Tree.filter_keeps_early_first(self, ids: [HouseholdId], id: HouseholdId) {
  require @has_early_first(ids)
  claim @has_early_first(ids.filter(other => other != id))

  if ids.size > 0 { @filter_keeps_early_first(ids[..ids.size - 1], id) }
}

proof fn Tree.counts_one_more(
  self,
  before: Tree,
  start: Tree,
  ids: [HouseholdId],
  id: HouseholdId,
  answer: Answer,
) {
  require before.counts_each(start, ids, answer) and @counts_answer(before, id, answer)
  claim @counts_each(start, ids + [id], answer)
}

// Crossing off a household that needs help, and then taking its task away, counts as one event.
proof fn Tree.stop_follows_answer(
  self,
  crossed: Roster,
  stopped: Roster,
  id: HouseholdId,
  answer: Answer,
) {
  spec reporter = answer.source.reporter()

  require answer.condition is :needs_help
  require loses_only(crossed.task_of(id), @task_of(id), id, reporter == :neighbor(id))
  require every volunteer: HouseholdId {
    event = @roster.report_event(volunteer, id, reporter, :answered, @homes)
    crossed.walk_follows(@roster, volunteer, event)
      and stopped.walk_follows(crossed, volunteer, Event { is_stopped: volunteer == id })
  }

  claim every volunteer: HouseholdId {
    stopped.walk_follows(@roster, volunteer, @answer_event(volunteer, id, answer))
  }

  stays_a_round(crossed.task_of(id), @task_of(id), id, reporter == :neighbor(id))
  prove every volunteer: HouseholdId {
    stopped.walk_follows(@roster, volunteer, @answer_event(volunteer, id, answer))
  } by {
    event = @roster.report_event(volunteer, id, reporter, :answered, @homes)
    follows_on(@roster, crossed, stopped, volunteer, event, is_stopped: volunteer == id)
  }
}

// Stopping a visitor, after whatever else has happened to them, is the same as doing both at once.
proof fn follows_on(
  first: Roster,
  second: Roster,
  third: Roster,
  volunteer: HouseholdId,
  event: Event,
  is_stopped: Bool,
) {
  require second.walk_follows(first, volunteer, event)
  require third.walk_follows(second, volunteer, Event { is_stopped })
  require not is_stopped
    or (second.task_of(volunteer) is :visit(_))
      == (first.task_of(volunteer) is :visit(_) and not event.is_stopped)
  claim third.walk_follows(first, volunteer, Event {
    ..event,
    is_stopped: event.is_stopped or is_stopped,
  })
}

proof fn stays_a_round(task: Task, had: Task, id: HouseholdId, is_own: Bool) {
  require loses_only(task, had, id, is_own) and not had.has(id)
  require if had is :visit(round) { round.doors.size > 0 }
  claim (task is :visit(_)) == (had is :visit(_))

  if had is :visit(round) { prove had.has(round.doors[0].household) }
}
