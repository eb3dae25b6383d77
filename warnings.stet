// Warns those who are walking home of closed streets, and finds them another way.

part of phonetree

// A message for a volunteer who is walking home.
pub data Warning {
  volunteer: HouseholdId,
  // The closed streets on the way home that they were last sent, and then on their door's own, each
  // once and in walking order.
  closed_streets: List<StreetId>,
  // Their new way home, which starts at the door that they visited. If there's none, alert the
  // coordinator. The volunteer then gets no task until they make a new offer.
  route: Route?,
}

fn Tree.warn_walkers(edit self, now: Moment) -> List<Warning> {
  claim identical(self, Tree { ..old self, roster: @roster, homes: @homes })
  claim identical(@roster.tasks, old @roster.tasks)
  claim are_in_order(result)
  claim every id: HouseholdId {
    @is_on_duty(id) == (old self).is_on_duty(id)
      and @found_silent(id) == (old self).found_silent(id)
  }

  claim every volunteer: HouseholdId {
    (any warning in result { warning.volunteer == volunteer })
      or @leaves_alone(old self, volunteer, (old @roster).walks_home.get(volunteer))
  }

  claim every warning in result {
    (old self).is_true_warning(warning, (old @roster).walks_home.get(warning.volunteer))
  }

  claim every warning in result { @heeds(old self, warning, now) }
  claim every warning in result { @sent_way(warning.volunteer) == warning.route }
  claim every volunteer: HouseholdId {
    (any warning in result { warning.volunteer == volunteer })
      or @sent_way(volunteer) == (old self).sent_way(volunteer)
  }

  warnings = @warnings()
  for at, warning in warnings {
    invariant identical(self, Tree { ..old self, roster: @roster, homes: @homes })
    invariant every done in warnings[..at] { @heeds(old self, done, now) }
    invariant every done in warnings[..at] { @sent_way(done.volunteer) == done.route }
    invariant every other: HouseholdId {
      (any done in warnings[..at] { done.volunteer == other })
        or (@roster.walks_home.get(other) == (old @roster).walks_home.get(other)
          and @sent_way(other) == (old self).sent_way(other)
          and @offer_of(other) == (old self).offer_of(other))
    }

    invariant every id: HouseholdId {
      @is_on_duty(id) == (old self).is_on_duty(id)
        and @found_silent(id) == (old self).found_silent(id)
    }

    invariant every id, home in old @homes {
      @homes.get(id) is some(kept) and kept.has_same_misses(home)
    }

    prove every done in warnings[..at] { done.volunteer != warning.volunteer }
    @heed(warning, now)
    prove @heeds(old self, warning, now)
  }

  warnings
}

// One who can't get home is left with no offer, so that they count as neither caller nor walker.
fn Tree.heed(edit self, warning: Warning, now: Moment) {
  proved require @roster.is_walking_home(warning.volunteer)
  claim @heeds(old self, warning, now)
  claim every id: HouseholdId {
    @sent_way(id) == if id == warning.volunteer { warning.route } else { (old self).sent_way(id) }
  }

  claim every id: HouseholdId {
    @is_on_duty(id) == (old self).is_on_duty(id)
      and @found_silent(id) == (old self).found_silent(id)
  }

  @roster.redirect(warning.volunteer, warning.route, now)
  if warning.route is none {
    edit home = @homes.get(warning.volunteer) else panic("only a household can walk home")
    home.withdraw_offer()
  }
}

fn Tree.warnings(self) -> List<Warning> {
  claim are_in_order(result)
  claim every warning in result {
    @is_true_warning(warning, @roster.walks_home.get(warning.volunteer))
  }

  claim every volunteer, walk in @roster.walks_home {
    not @may_meet_closure(volunteer, walk)
      or any warning in result { warning.volunteer == volunteer }
  }

  walkers = @roster.walks_home.keys().sorted_by(volunteer => Int(volunteer))
  prove every later in 0..walkers.size {
    every sooner in 0..later { Int(walkers[sooner]) < Int(walkers[later]) }
  }

  var warnings = List<Warning>()
  for at, volunteer in walkers {
    invariant are_in_order(warnings)
    invariant every warning in warnings { walkers[..at].has(warning.volunteer) }
    invariant every done in walkers[..at] {
      if @roster.walks_home.get(done) is some(walk) and @may_meet_closure(done, walk) {
        any warning in warnings { warning.volunteer == done }
      }
    }

    if @warning_for(volunteer) is some(warning) { warnings.push(warning) }
  }

  warnings
}

// Returns none unless the volunteer is walking home, and may meet a closed street.
fn Tree.warning_for(self, volunteer: HouseholdId) -> Warning? {
  spec found_on = @roster.walks_home.get(volunteer)
  claim (result is not none) == (found_on is some(walk) and @may_meet_closure(volunteer, walk))
  claim if result is some(warning) {
    warning.volunteer == volunteer and @is_true_warning(warning, found_on)
  }

  walk = try @roster.walks_home.get(volunteer)

  // Nobody knows whether they took the way that they were sent or their door's own.
  sent = @roster.sent_ways.get(volunteer) else walk.route
  closed_streets = @streets.closed_along(sent.legs + walk.route.legs)
  if closed_streets.is_empty() { return none }

  route = @streets.route(@home(walk.door).household.place, @home(volunteer).household.place)
  Warning { volunteer, closed_streets, route }
}
