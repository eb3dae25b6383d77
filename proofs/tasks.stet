// Why a task that isn't empty has a household.

part of tasks

pub proof fn Task.has_someone(self) {
  claim @is_empty() or any id: HouseholdId { @has(id) }

  if self is :visit(round) and round.doors.first() is some(door) { prove @has(door.household) }
}
