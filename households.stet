// What's known about one household: what it gave at sign-up, and what has been heard since.

import ./policy { Policy }
import ./streets { PlaceId, StreetId }

// The daemon's own number for a household.
pub type HouseholdId = distinct Int

// What a household gave when it signed up.
pub data Household {
  id: HouseholdId,
  // Where it is on the street map. Homes in one building share a place.
  place: PlaceId,
  // Tags such as "en" or "es". There has to be at least one.
  languages: List<Text>,
  has_phone: Bool = true,
  // It asked to be checked early.
  is_early: Bool = false,
  // It doesn't want to be made a caller once it's safe.
  declines_to_call: Bool = false,
}

// What a household will do for others, while it's safe itself.
pub data Offer {
  will_call: Bool = false,
  will_visit: Bool = false,
  // The longest walk from home for a visit, one way.
  max_meters: u32 = 0,
}

pub type Person = coordinator | neighbor(HouseholdId)

// C gives a field that's left out the first case, so neither this nor Source begins with one that
// could make a household safe.
pub type Condition = needs_help | safe

// How an answer got here.
pub type Source =
  // This person heard it from someone else, or guessed.
  | hearsay(Person)
  // The household told the daemon itself.
  | own_message
  // The household told this person on the phone.
  | call(Person)
  // This person went and saw.
  | visit(Person)

// `at` is when the household said so or was seen, which may be well before the message came.
pub data Answer { condition: Condition, source: Source, at: Moment }

// A try that didn't reach the household. A caller's counts as a call, and a visitor's as a knock.
pub type Miss =
  | no_answer
  // The number is wrong or the line is down, so calling again won't help.
  | dead_line
  // Nobody came to the door.
  | nobody_home

// Why a report was refused. One that's refused changes nothing.
pub type Refusal =
  | unknown_household(HouseholdId)
  | unknown_street
  | already_signed_up
  | no_language
  // Hearsay can't make a household safe.
  | only_hearsay
  // The household has needed help since it was said to be safe.
  | outdated
  // A miss came from someone who doesn't have the household, or came after its answer.
  | not_theirs
  // A visitor's miss was about the phone. They still have the visit.
  | not_a_knock
  // The same miss has been counted before. Its reporter still has the household.
  | already_counted

pub fn Source.reporter(self) -> Person? {
  match self {
    :own_message => none
    :call(person) | :visit(person) | :hearsay(person) => person
  }
}

// Whether this household gave the answer itself. A message or a call is only the word of the one
// that it names, but a visitor may live in the building that they report on.
pub fn Source.is_word_of(self, id: HouseholdId, is_named: Bool) -> Bool {
  match self {
    :own_message | :call(_) => is_named
    :visit(visitor) => visitor == :neighbor(id)
    :hearsay(_) => false
  }
}

// A miss as it was reported. Two that are the same in every way are one message that came twice.
pub data MissReport { miss: Miss, reporter: Person, at: Moment }

// A household's failed calls, or its failed knocks.
pub data Misses {
  count: Int = 0,
  // The date on the last one to be reported.
  last: Moment? = none,
  // When the wait for the next try began.
  waiting_since: Moment? = none,
}

fn Misses.add(edit self, at: Moment, given_at: Moment?) {
  @count += 1
  @last = at
  @waiting_since = max(at, max(given_at else at, @waiting_since else at))
}

// The wait starts at the miss's date, but not before its volunteer was given the household, and
// never sooner than it did before.
pub spec fn Misses.is_one_more(self, before: Misses, at: Moment, given_at: Moment?) -> Bool {
  @count == before.count + 1
    and @last == at
    and @waiting_since is some(since)
    and since >= at
    and since >= (given_at else since)
    and since >= (before.waiting_since else since)
    and (since == at or given_at == since or before.waiting_since == since)
}

fn Misses.capped(self, now: Moment) -> Misses {
  Misses { ..self, last: cap(@last, now), waiting_since: cap(@waiting_since, now) }
}

fn cap(date: Moment?, now: Moment) -> Moment? { min(try date, now) }

fn Misses.is_recent(self, now: Moment, gap: Duration) -> Bool {
  @waiting_since is some(since) and now - since < gap
}

// Whether a message is likely to get through.
pub type Contact =
  // It hasn't answered or offered. A visitor's report doesn't show that it would get a message.
  | unheard
  | in_touch
  // A plan found it silent at this time.
  | silent(Moment)

pub type Home {
  pub readonly household: Household,
  pub readonly offer: Offer,
  pub readonly answer: Answer? = none,
  pub readonly calls: Misses = Misses {},
  pub readonly visits: Misses = Misses {},
  pub readonly has_dead_line: Bool = false,
  pub readonly counted: List<MissReport> = [],
  pub readonly contact: Contact = :unheard,
}
  // A household counts as safe only on its own word or a visitor's report.
  claim if @answer is some(answer) and answer.condition is :safe {
    answer.source is :own_message | :call(_) | :visit(_)
  }

// In the order that they signed up.
pub type Homes = Map<HouseholdId, Home>

pub fn Home.new(take household: Household) -> Home {
  offer = Offer { will_call: household.has_phone and not household.declines_to_call }
  Home { household, offer }
}

pub fn Home.is_unreached(self) -> Bool { @answer is none }

pub fn Home.is_safe(self) -> Bool { @answer is some(answer) and answer.condition is :safe }

pub fn Home.is_on_duty(self) -> Bool { @is_safe() and @contact is :in_touch }

pub fn Home.is_caller(self) -> Bool { @is_on_duty() and @offer.will_call }

pub fn Home.is_walker(self) -> Bool { @is_on_duty() and @offer.will_visit }

pub fn Home.is_worth_phoning(self, policy: Policy) -> Bool {
  @household.has_phone and not @has_dead_line and @calls.count < policy.calls_before_knock
}

// A household that no caller can talk to gets a knock, like one whose phone has failed. `spoken`
// has the callers' languages.
pub fn Home.can_be_phoned(self, policy: Policy, spoken: [Text]) -> Bool {
  @is_worth_phoning(policy) and @speaks_any(spoken)
}

pub fn Home.is_worth_visiting(self, policy: Policy) -> Bool {
  @visits.count < policy.knocks_before_coordinator
}

pub fn Home.is_due_a_call(self, policy: Policy, now: Moment) -> Bool {
  @is_worth_phoning(policy) and not @calls.is_recent(now, policy.call_again_after)
}

pub fn Home.is_due_a_visit(self, policy: Policy, now: Moment) -> Bool {
  @is_worth_visiting(policy) and not @visits.is_recent(now, policy.visit_again_after)
}

pub fn Home.speaks_any(self, tags: [Text]) -> Bool {
  tags.any(tag => @household.languages.any(ours => ours.equals_no_case_ascii(tag)))
}

pub fn Home.shares_language(self, other: Home) -> Bool { other.speaks_any(@household.languages) }

// Returns when the household last said that it needs help, if it still does.
pub fn Home.needs_help_since(self) -> Moment? {
  answer = try @answer
  if answer.condition is :needs_help { answer.at } else { none }
}

// Messages come late and out of order after a storm. So word of trouble always counts, and only
// later word that's first-hand can undo it.
pub fn Home.refusal(self, answer: Answer) -> Refusal? {
  if answer.condition is :needs_help { return none }
  if answer.source is :hearsay(_) { return :only_hearsay }
  if @keeps_need(answer) { :outdated } else { none }
}

fn Home.keeps_need(self, answer: Answer) -> Bool {
  @needs_help_since() is some(since) and answer.at <= since
}

// Whether an answer for a neighbor in the building stands for this household too. Word of trouble
// always counts. But a neighbor's own "safe" isn't ours, and a visitor's replaces no answer.
pub fn Home.is_covered_by(self, answer: Answer) -> Bool {
  answer.condition is :needs_help or (answer.source is :visit(_) and @is_unreached())
}

// Only an answer that the household gave itself shows that it's in touch.
pub fn Home.record(edit self, answer: Answer, is_own_word: Bool) {
  proved require @refusal(answer) is none

  if @keeps_need(answer) { return }
  @answer = answer
  is_before_silence = @contact is :silent(found) and answer.at < found
  if is_own_word and not is_before_silence { @contact = :in_touch }
}

// Whether a visitor's miss can't be a knock. The caller who gave up on a phone is often the one
// who's sent to the door, and their last message may come twice.
pub fn Home.is_about_phone(self, miss: Miss, at: Moment) -> Bool {
  match miss {
    :no_answer => @calls.last is some(last) and at <= last
    :dead_line => true
    :nobody_home => false
  }
}

pub spec fn Home.has_same_misses(self, other: Home) -> Bool {
  @calls == other.calls
    and @visits == other.visits
    and @has_dead_line == other.has_dead_line
    and @counted == other.counted
}

// `given_at` is when the reporter was given the household, or none for the coordinator.
pub fn Home.record_miss(edit self, report: MissReport, counts_as: Miss, given_at: Moment?) {
  proved require not @counted.has(report)

  @counted.push(report)
  match counts_as {
    :no_answer => @calls.add(report.at, given_at)
    :dead_line => {
      @calls.add(report.at, given_at)
      @has_dead_line = true
    }
    :nobody_home => @visits.add(report.at, given_at)
  }
}

// Brings the dates that are ahead back to now, or one wrong clock would have the household left
// alone, or off duty, for good.
pub fn Home.cap_dates(edit self, now: Moment) {
  @calls = @calls.capped(now)
  @visits = @visits.capped(now)
  if @contact is :silent(found) { @contact = :silent(min(found, now)) }
}

pub fn Home.record_offer(edit self, offer: Offer) {
  @offer = offer
  @contact = :in_touch
}

// The household gets no more tasks until it offers again, whatever it answers.
pub fn Home.withdraw_offer(edit self) { @offer = Offer {} }

// The household gets no more tasks until it's heard from again.
pub fn Home.mark_silent(edit self, now: Moment) { @contact = :silent(now) }
