// A party's visit to a hut.
import time { Date }
import ./hut { Note }

// What was asked for. Only its days and companions ever change.
pub data Plan {
  hut_id: Text,
  leader_id: Text,
  companion_ids: List<Text>,
  first_day: Date,
  last_day: Date,
  note: Note = "",
} where first_day <= last_day

// The part of a plan that can change.
pub data Terms { first_day: Date, last_day: Date, companion_ids: List<Text> }
  where first_day <= last_day

pub fn Plan.terms(self) -> Terms {
  Terms { first_day: @first_day, last_day: @last_day, companion_ids: @companion_ids }
}

pub fn Plan.with_terms(self, terms: Terms) -> Plan {
  Terms { first_day, last_day, companion_ids } = terms
  Plan { ..self, first_day, last_day, companion_ids }
}

// The ids of the companions that these terms have, and the others don't.
pub fn Terms.companions_not_in(self, other: Terms) -> List<Text> {
  @companion_ids.filter(id => not other.companion_ids.has(id))
}

pub fn Terms.without(self, member_id: Str) -> Terms {
  Terms { ..self, companion_ids: @companion_ids.filter(id => id != member_id) }
}

// The order of the companions makes no difference.
pub fn Terms.is_same_as(self, other: Terms) -> Bool {
  (@first_day, @last_day) == (other.first_day, other.last_day)
    and @companions_not_in(other).is_empty()
    and other.companions_not_in(self).is_empty()
}

pub type AmendmentKind = edited | left | approved | declined

// A change to a trip's days or party, or one that was declined, for its history.
pub data Amendment {
  kind: AmendmentKind,
  from: Terms,
  to: Terms,
  author_id: Text,
  at: Moment,
  reply: Note = "",  // the warden's
}

// Someone came off a party on that day, when it had revealed the codes with these numbers.
pub data Departure { member_id: Text, day: Date, known: List<Int> }

pub type Status =
  | requested
  | approved
  | declined
  | withdrawn            // It was called off before a warden had decided.
  | canceled(day: Date)  // It was called off after it had been approved.

pub data Trip {
  plan: Plan,
  status: Status = :requested,
  reply: Note = "",  // What the warden wrote when they decided on the request.
  proposal: Terms? = none,  // What its leader has asked for since it was approved.
  revision: Int = 0,  // This goes up with each change to the days, the party or the proposal.
  departures: List<Departure> = [],  // This leaves out anyone who went knowing no code.
}

pub fn Trip.party(self) -> List<Text> { [@plan.leader_id] + @plan.companion_ids }

pub fn Trip.includes(self, member_id: Str) -> Bool {
  @plan.leader_id == member_id or @plan.companion_ids.has(member_id)
}

// Whether that member has ever come off the party when it knew that code.
pub fn Trip.was_left_knowing(self, member_id: Str, number: Int) -> Bool {
  @departures.any(it => it.member_id == member_id and it.known.has(number))
}

// Where a trip stands on a given day. A request has lapsed if nobody decided on it in time.
pub type Stage = waiting | upcoming | under_way | finished | declined | canceled | lapsed

pub fn Trip.stage(self, today: Date) -> Stage {
  is_over = @plan.last_day < today
  match @status {
    :requested => if is_over { :lapsed } else { :waiting }
    :approved if is_over => :finished
    :approved => if today < @plan.first_day { :upcoming } else { :under_way }
    :declined => :declined
    :withdrawn | :canceled(_) => :canceled
  }
}

// Whether it's approved and not yet over.
pub fn Trip.is_on(self, today: Date) -> Bool { @stage(today) is :upcoming | :under_way }

// Whether it's on, or may yet be approved.
pub fn Trip.is_open(self, today: Date) -> Bool { @is_on(today) or @stage(today) is :waiting }

// A proposal lapses when its trip is over or canceled.
pub fn Trip.open_proposal(self, today: Date) -> Terms? {
  if @is_on(today) { @proposal } else { none }
}

// A party can be handed a change as late as the morning that they set out.
pub fn Trip.can_take_change(self, today: Date) -> Bool {
  @status == :approved and today <= @plan.first_day
}

// Whether the two parties would be at one hut on the same day.
pub fn Plan.overlaps(self, other: Plan) -> Bool {
  @hut_id == other.hut_id and @first_day <= other.last_day and other.first_day <= @last_day
}
