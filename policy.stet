// The numbers that a neighborhood may choose for itself.

pub data Policy {
  // The most households that a caller is given at once.
  calls_per_list: Int = 3,
  // How long a volunteer may go without reporting on their task before it's handed on.
  patience: Duration = 20m,
}

// Every count and duration in a policy has to be above zero.
pub type BadPolicy = not_positive

export fn default_policy() -> Policy { Policy {} }

pub fn Policy.is_valid(self) -> Bool { @calls_per_list > 0 and @patience > 0s }
