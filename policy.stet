// The numbers that a neighborhood may choose for itself.

pub data Policy {
  // The most households that a caller is given at once.
  calls_per_list: Int = 3,
  // How long a volunteer may go without reporting on their task before it's handed on. A visitor
  // also gets a second for each meter of the walk there and back.
  patience: Duration = 20m,
  // How many calls may go unanswered before a household needs a knock on the door.
  calls_before_knock: Int = 2,
  call_again_after: Duration = 10m,
  visit_again_after: Duration = 1h,
}

// Every count and duration in a policy has to be above zero.
pub type BadPolicy = not_positive

export fn default_policy() -> Policy { Policy {} }

pub fn Policy.is_valid(self) -> Bool {
  @calls_per_list > 0
    and @calls_before_knock > 0
    and [@patience, @call_again_after, @visit_again_after].all(duration => duration > 0s)
}
