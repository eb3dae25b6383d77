// A plain record of what was reported in a storm, and of the messages that each volunteer was sent.
// It's written from the rules, and has to stay apart from the code that's checked against it.

import ../households { Answer, Household, Miss, Offer, Refusal }
import ../phonetree { Warning }
import ../policy { Policy }
import ../roster { Assignment }
import ../streets { PlaceId, Route, StreetId, Stretch }
import ../tasks { Door, Round }
import ./helpers { id, neighbor }

// A try that failed. Its times are in minutes, and the coordinator's was never given out.
pub data FailedTry { date: Int, given_at: Int? }

// Its streets are in walking order, and it has no start until a plan has seen it.
pub data WayHome { door: PlaceId, streets: List<Int>, start: Int? = none }

// A door of a round, with the streets that lead to it and those that lead home from it.
pub data Stop { number: Int, streets: List<Int>, way_home: List<Int> }

fn streets_of(route: Route) -> List<Int> { route.legs.map(leg => Int(leg.street)) }

pub fn stop_of(door: Door) -> Stop {
  Stop {
    number: Int(door.household),
    streets: streets_of(door.route),
    way_home: streets_of(door.way_home),
  }
}

pub data Resident {
  household: Household,
  offer: Offer,
  answer: Answer? = none,
  is_in_touch: Bool = false,
  // When a plan last named them as silent.
  silent_at: Int? = none,
  failed_calls: List<FailedTry> = [],
  failed_knocks: List<FailedTry> = [],
  has_dead_line: Bool = false,
  // When a volunteer was last given this household, by the true clock.
  given_at: Int = 0,
  // The last message, less the households that they've reported on.
  list: List<Int> = [],
  is_visiting: Bool = false,
  // The doors of their round that nobody has crossed off, and its length as it was first sent.
  stops: List<Stop> = [],
  length: Int = 0,
  // All the doors that it had then, and the one that they last reported on.
  first_sent: List<Stop> = [],
  last_reported: Stop? = none,
  // Someone else has answered for one of those doors since the last plan.
  has_lost_door: Bool = false,
  // Their task has ended since the last plan, and they don't know it yet.
  is_called_off: Bool = false,
  // When they last reported on their task, or were sent a round, or a list while they had none.
  quiet_since: Int = 0,
  way_home: WayHome? = none,
  // The streets of the last way home that a message gave them, in a round or a warning.
  sent_way: List<Int> = [],
  // They were told that there's no way home, and haven't offered since.
  is_cut_off: Bool = false,
}

// The reporter is a volunteer's number, or none for the coordinator.
pub data SentMiss { reporter: Int?, number: Int, miss: Miss, stamp: Int }

// A household's number is its index in `residents`. They all live on the ring.
pub data Record {
  policy: Policy,
  residents: List<Resident> = [],
  closed: Set<Int> = Set(),
  counted: List<SentMiss> = [],
  now: Int = 0,
  // The date on the next report.
  stamp: Int = 0,
}

// ---- Who can do what, and whose turn it is ----

pub fn Resident.is_on_duty(self) -> Bool {
  @answer?.condition == :safe and @is_in_touch and not @is_cut_off
}

pub fn Record.is_early(self, number: Int) -> Bool { @residents[number].household.is_early }

pub fn Record.place(self, number: Int) -> PlaceId { @residents[number].household.place }

pub fn Record.holder(self, number: Int) -> Int? {
  @residents.find_where(each => each.list.has(number) and not each.is_called_off)
}

pub fn Record.has_working_phone(self, home: Resident) -> Bool {
  home.household.has_phone
    and not home.has_dead_line
    and home.failed_calls.size < @policy.calls_before_knock
}

pub fn Record.could_call(self, caller: Resident, number: Int) -> Bool {
  home = @residents[number]
  caller.is_on_duty()
    and caller.offer.will_call
    and @has_working_phone(home)
    and home.household.languages.any(tag => caller.household.languages.has(tag))
}

// Tries both ways around the ring.
pub fn Record.could_walk(self, walker: Resident, number: Int) -> Bool {
  (a, b) = (Int(walker.household.place), Int(@residents[number].household.place))
  streets = List.filled_by(10, at => at + 1)
  inner = streets.filter(street => min(a, b) <= street < max(a, b))
  outer = streets.filter(street => not inner.has(street))
  walker.is_on_duty()
    and walker.offer.will_visit
    and @residents[number].failed_knocks.size < @policy.knocks_before_coordinator
    and [inner, outer].any(way => {
      way.size * 100 <= walker.offer.max_meters and not way.any(street => @closed.has(street))
    })
}

fn Record.has_work(self, volunteer: Resident) -> Bool {
  not volunteer.is_called_off and volunteer.list.any(number => @residents[number].answer is none)
}

fn Record.is_silent(self, volunteer: Resident) -> Bool {
  walking = 1s * volunteer.length
  @has_work(volunteer) and 1m * (@now - volunteer.quiet_since) >= @policy.patience + walking
}

// Whatever dates the reports had, a household's tries are never used up in a rush.
pub fn Record.is_due(self, number: Int, is_call: Bool) -> Bool {
  home = @residents[number]
  tries = if is_call { home.failed_calls } else { home.failed_knocks }
  wait = if is_call { @policy.call_again_after } else { @policy.visit_again_after }
  times = tries.map(each => each.date) + tries.filter_map(each => each.given_at)
  times.all(time => 1m * (@now - time) >= wait)
}

// The lowest goes first.
fn Record.turn(self, home: Resident) -> (Bool, Int, Bool, Bool, Int, Int) {
  (
    not home.household.is_early,
    home.failed_knocks.size,
    @has_working_phone(home),
    @residents.any(each => @could_call(each, Int(home.household.id))),
    home.failed_calls.size,
    Int(home.household.id),
  )
}

pub fn Record.queue(self) -> List<Int> {
  waiting = @residents.filter(each => each.answer is none).sorted_by(each => @turn(each))
  waiting.map(each => Int(each.household.id))
}

// ---- Routes and rounds ----

// Returns the walk that goes one way around the ring, unless a street on it is closed.
fn Record.way_around(self, from: PlaceId, to: PlaceId, is_forward: Bool) -> Route? {
  var legs = List<Stretch>(), here = Int(from)
  while PlaceId(here) != to {
    next = if is_forward { here % 10 + 1 } else { (here + 8) % 10 + 1 }
    street = if is_forward { here } else { next }
    if @closed.has(street) { return none }
    legs.push(Stretch {
      street: StreetId(street),
      from: PlaceId(here),
      to: PlaceId(next),
      meters: 100,
    })

    here = next
  }

  Route { legs, meters: legs.size * 100 }
}

// There are two if the places are opposite each other.
pub fn Record.shortest_ways(self, from: PlaceId, to: PlaceId) -> List<Route> {
  routes = [true, false].filter_map(is_forward => @way_around(from, to, is_forward))
  routes.filter(route => routes.all(other => route.meters <= other.meters))
}

fn Record.distance(self, from: Int, to: Int) -> Int? {
  @shortest_ways(@place(from), @place(to)).first()?.meters
}

// Returns the doors of a round that starts at `first`, if those in `taken` have a volunteer.
pub fn Record.plain_round(self, visitor: Int, first: Int, taken: [Int]) -> List<Int> {
  has_early_call = @queue().any(number => {
    @is_early(number)
      and not taken.has(number)
      and @could_call(@residents[visitor], number)
      and @is_due(number, true)
  })

  var doors: List<Int> = [first], walked = @distance(visitor, first) else panic("no way there")
  while doors.size < @policy.doors_per_round {
    due = @queue().filter(number => {
      not (taken + doors).has(number)
        and not @residents.any(each => @could_call(each, number))
        and @residents[number].failed_knocks.size < @policy.knocks_before_coordinator
        and @is_due(number, false)
    })

    is_early_waiting =
      due.any(number => @is_early(number) and @could_walk(@residents[visitor], number))
    fits = due.filter_map(number => {
      (step, back) = (try @distance(doors[doors.size - 1], number), try @distance(number, visitor))
      if step > @policy.meters_between_doors { return none }
      if walked + step + back > 2 * @residents[visitor].offer.max_meters { return none }
      if (is_early_waiting or has_early_call) and not @is_early(number) { return none }
      (step, number)
    })

    (step, number) = fits.sorted_by(fit => fit.0).first() else break
    doors.push(number)
    walked += step
  }

  doors
}

// ---- Following a report ----

pub fn Record.sign_up(edit self, household: Household) {
  offer = Offer { will_call: household.has_phone and not household.declines_to_call }
  @residents.push(Resident { household, offer })
}

pub fn Record.answer_refusal(self, number: Int, answer: Answer) -> Refusal? {
  if answer.condition is :safe and answer.source is :hearsay(_) { return :only_hearsay }
  if answer.condition is :safe and @is_outdated(number, answer) { return :outdated }
  none
}

fn Record.is_outdated(self, number: Int, answer: Answer) -> Bool {
  @residents[number].answer is some(last) and last.condition is :needs_help and last.at >= answer.at
}

// Returns the households that the answer is taken for.
pub fn Record.take_answer(
  edit self,
  number: Int,
  answer: Answer,
  is_for_building: Bool,
) -> List<Int> {
  (condition, source) = (answer.condition, answer.source)
  is_own_word = source is :own_message | :call(_)
  others = @residents
    .filter(each => is_for_building and each.household.place == @place(number))
    .filter(each => condition is :needs_help or (each.answer is none and not is_own_word))
    .map(each => Int(each.household.id))
    .filter(other => other != number)
  for each in [number] + others {
    @follow_answer(each, answer)
    if @is_outdated(each, answer) { continue }
    @residents[each].answer = answer
    is_news = @stamp >= (@residents[each].silent_at else @stamp)
    is_theirs = (is_own_word and each == number) or source == :visit(neighbor(each))
    if is_news and is_theirs { @residents[each].is_in_touch = true }
  }

  [number] + others
}

// Brings each volunteer's task and walk up to date with one household's answer.
fn Record.follow_answer(edit self, number: Int, answer: Answer) {
  for visitor in 0..@residents.size {
    @leave_door(visitor, number, answer.source.reporter() == neighbor(visitor))
  }

  if answer.condition is :needs_help { @call_off(number) }
  if answer.source is :call(:neighbor(by)) | :visit(:neighbor(by)) | :hearsay(:neighbor(by)) {
    @cross_off(Int(by), number)
  }
}

pub fn Record.miss_refusal(self, sent: SentMiss) -> Refusal? {
  home = @residents[sent.number]
  if home.answer is not none or @holder(sent.number) != sent.reporter { return :not_theirs }

  may_be_repeat = home.failed_calls.last() is some(last) and sent.stamp <= last.date
  is_about_phone = sent.miss is :dead_line or (sent.miss is :no_answer and may_be_repeat)
  if @is_knock(sent) and is_about_phone { return :not_a_knock }
  if @counted.has(sent) { :already_counted } else { none }
}

fn Record.is_knock(self, sent: SentMiss) -> Bool {
  volunteer = sent.reporter else return sent.miss is :nobody_home
  @residents[volunteer].is_visiting
}

pub fn Record.count_miss(edit self, sent: SentMiss) {
  is_knock = @is_knock(sent)
  @counted.push(sent)
  if sent.reporter is some(volunteer) {
    @leave_door(volunteer, sent.number, true)
    @cross_off(volunteer, sent.number)
  }

  edit home = @residents[sent.number]
  failed = FailedTry { date: sent.stamp, given_at: sent.reporter.map(_ => home.given_at) }
  if is_knock { home.failed_knocks.push(failed) } else { home.failed_calls.push(failed) }
  if sent.miss is :dead_line { home.has_dead_line = true }
}

pub fn Record.offer(edit self, number: Int, offer: Offer) {
  edit resident = @residents[number]
  resident.offer = offer
  resident.is_in_touch = true
  resident.is_cut_off = false
  can_walk = offer.will_visit and resident.length <= 2 * offer.max_meters
  if not (if resident.is_visiting { can_walk } else { offer.will_call }) { @call_off(number) }
}

pub fn Record.close(edit self, street: Int) {
  @closed.add(street)
  for number in 0..@residents.size {
    if @residents[number].stops.any(stop => (stop.streets + stop.way_home).has(street)) {
      @call_off(number)
    }
  }
}

pub fn Record.open(edit self, street: Int) { _ = @closed.swap_remove(street) }

fn Record.cross_off(edit self, volunteer: Int, number: Int) {
  edit resident = @residents[volunteer]
  if resident.list.has(number) { resident.quiet_since = max(resident.quiet_since, @stamp) }
  resident.list.retain(other => other != number)
}

// Crosses a household off a visitor's round, if it's there. After the last, they start for home.
fn Record.leave_door(edit self, visitor: Int, number: Int, is_own_report: Bool) {
  edit resident = @residents[visitor]
  if is_own_report
      and resident.first_sent.first_where(stop => stop.number == number) is some(stop) {
    resident.last_reported = stop
  }

  if resident.is_called_off and resident.last_reported is some(stop) {
    @start_home(visitor, stop)
    return
  }

  at = resident.stops.find_where(stop => stop.number == number) else return
  gone = resident.stops.remove(at)
  if not is_own_report { resident.has_lost_door = true }
  if at < resident.stops.size and not (at == 0 and is_own_report) {
    resident.stops[at].streets = gone.streets + resident.stops[at].streets
  }

  if resident.stops.is_empty() { @start_home(visitor, gone) }
}

// A round that has no door left is over, and can't be called off.
fn Record.call_off(edit self, number: Int) {
  edit resident = @residents[number]
  if resident.is_visiting and resident.stops.is_empty() { return }
  resident.is_called_off = true
  if resident.last_reported is some(stop) { @start_home(number, stop) }
}

fn Record.start_home(edit self, visitor: Int, from: Stop) {
  @residents[visitor].way_home = WayHome { door: @place(from.number), streets: from.way_home }
}

// ---- Following a plan ----

// Returns the warnings that a plan owes.
pub fn Record.warn_walkers(edit self) -> List<Warning> {
  var warnings = List<Warning>()
  for number in 0..@residents.size {
    warning = @walk_home(number) else continue
    @residents[number].sent_way = warning.route.map(streets_of) else []
    warnings.push(warning)
  }

  warnings
}

// Brings a resident's walk home up to date, and returns the warning that they're owed.
fn Record.walk_home(edit self, number: Int) -> Warning? {
  way = try @residents[number].way_home.take()
  start = way.start else @now
  if 1m * (@now - start) >= 100s * way.streets.size { return none }

  watched = Set.of(@residents[number].sent_way + way.streets).keys()
  closed_streets = watched.filter(street => @closed.has(street)).map(street => StreetId(street))
  if closed_streets.is_empty() {
    @residents[number].way_home = WayHome { ..way, start }
    return none
  }

  route = @shortest_ways(way.door, @place(number)).first()
  if route is some(found) {
    @residents[number].way_home = WayHome { ..way, streets: streets_of(found), start: @now }
  } else {
    @residents[number].is_cut_off = true
  }

  Warning { volunteer: id(number), closed_streets, route }
}

// Returns the volunteers that a plan has to name.
pub fn Record.stand_down_silent(edit self) -> List<Int> {
  silent = @residents.filter(each => @is_silent(each)).map(each => Int(each.household.id))
  for number in silent {
    @residents[number].is_in_touch = false
    @residents[number].silent_at = @now
  }

  silent
}

// Returns the households that still have a volunteer when a plan begins to hand out work.
pub fn Record.kept_households(self) -> List<Int> {
  @residents.filter(each => @has_work(each) and not @is_silent(each)).flat_map(each => each.list)
}

// One who is given the same task again gets no message, but is timed afresh.
pub fn Record.restart_timers(edit self) {
  for number in 0..@residents.size {
    if not @has_work(@residents[number]) or @residents[number].quiet_since > @now {
      @residents[number].quiet_since = @now
    }
  }
}

// Forgets the rounds that are over.
pub fn Record.end_tasks(edit self, silent: [Int]) {
  for number in 0..@residents.size {
    if not @has_work(@residents[number]) or silent.has(number) {
      edit resident = @residents[number]
      resident.stops = []
      resident.length = 0
      resident.first_sent = []
      resident.last_reported = none
    }

    @residents[number].is_called_off = false
  }
}

pub fn Record.cap_dates(edit self) {
  for edit home in @residents {
    for edit failed in home.failed_calls { failed.date = min(failed.date, @now) }
    for edit failed in home.failed_knocks { failed.date = min(failed.date, @now) }
  }
}

// Returns the households in a message that are new to its volunteer.
pub fn Record.added_by(self, assignment: Assignment) -> List<Int> {
  list = assignment.task.households().map(each => Int(each))
  list.filter(number => not @residents[Int(assignment.volunteer)].list.has(number))
}

pub fn Record.receive(edit self, assignment: Assignment) {
  for number in @added_by(assignment) { @residents[number].given_at = @now }
  edit resident = @residents[Int(assignment.volunteer)]
  resident.list = assignment.task.households().map(each => Int(each))
  resident.is_visiting = assignment.task is :visit(_)
  if assignment.task is :visit(round) {
    resident.sent_way = streets_of(round.doors[round.doors.size - 1].way_home)
  }
}

pub fn Record.forget_lost_doors(edit self) {
  for edit resident in @residents { resident.has_lost_door = false }
}

pub fn Record.start_round(edit self, visitor: Int, round: Round) {
  edit resident = @residents[visitor]
  resident.stops = round.doors.map(stop_of)
  resident.first_sent = resident.stops
  resident.length = round.meters
  resident.quiet_since = @now
}
