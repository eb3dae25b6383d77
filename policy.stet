// The numbers that a neighborhood may choose for itself.

pub data Policy {
  // The most households that a caller is given at once.
  calls_per_list: Int = 3,
  // How long a volunteer may go without reporting on their task before it's handed on. A visitor
  // also gets a second for each meter of their round's length.
  patience: Duration = 20m,
  // How many calls may go unanswered before a household needs a knock on the door.
  calls_before_knock: Int = 2,
  call_again_after: Duration = 10m,
  // How many knocks may go unanswered before a household is left to the coordinator. Without an
  // end, a few empty homes that asked to go first could keep the walkers from everyone else.
  knocks_before_coordinator: Int = 3,
  visit_again_after: Duration = 1h,
  // The most doors that a visitor is given at once.
  doors_per_round: Int = 4,
  // The longest walk from one door of a round to the next. At 0, a round stays in one place.
  meters_between_doors: Int = 200,
}

// Every count and duration in a policy has to be above zero, and its meters can't be below it.
pub type BadPolicy = not_positive

export fn default_policy() -> Policy { Policy {} }

pub fn Policy.is_valid(self) -> Bool {
  [@calls_per_list, @calls_before_knock, @knocks_before_coordinator].all(count => count > 0)
    and [@patience, @call_again_after, @visit_again_after].all(duration => duration > 0s)
    and @doors_per_round > 0
    and @meters_between_doors >= 0
}
