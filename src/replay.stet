// Works out who served one number, by replaying its events in effective-date order. Nothing here
// knows when an event arrived.
part proofs/replay

import time { Date }
import ./porting_rules { in_force, is_claimant, is_outcome, is_right, overrides }

pub type Carrier = Text
  where 1 <= it.size <= 32 and it.bytes.all(byte => byte is 'a'..='z' | '0'..='9' | '-'),
    "must be 1 to 32 lower-case letters, digits or hyphens"

pub type Version = Int where it >= 1

// A carrier speaks only for itself. It began serving the number, it stopped, or it takes back what
// it said about that date.
pub type Action = port_in | release | withdraw

pub data Event { effective: Date, carrier: Carrier, version: Version, action: Action }

// A number is disputed while more than one carrier claims it.
pub type Service = unassigned | served(Carrier) | disputed(Carrier)

pub fn Service.carrier(self) -> Carrier? {
  match self {
    :unassigned => none
    :served(carrier) | :disputed(carrier) => carrier
  }
}

// The number has this service from this date until the next Change.
pub data Change { from: Date, service: Service }

pub fn service_on(events: [Event], date: Date) -> Service {
  spec so_far = events.filter(event => event.effective <= date)
  claim is_right(result, events, date) by {
    porting_rules.stays_right(result, so_far, events, date)
  }

  changes = history(events.filter(event => event.effective <= date))
  latest_service(changes)
}

// Returns each change in the number's service, oldest first. It's unassigned before the first.
pub fn history(events: [Event]) -> List<Change> {
  claim is_history_of(result, events) by {
    prove every date: Date { is_right(service_at(result, date), events, date) } by {
      porting_rules.stays_right(service_at(result, date), in_date_order(events), events, date)
    }
  }

  claim every change in result {
    any event in events { event.effective == change.from }
  }

  replay(in_date_order(events))
}

pub fn latest_service(changes: [Change]) -> Service { changes.last()?.service else :unassigned }

// No two different events tie, so the order that they came in leaves no trace.
fn in_date_order(events: [Event]) -> List<Event> {
  events.sorted_by(event => (event.effective, event.carrier[..], event.version, Int(event.action)))
}

fn replay(in_order: [Event]) -> List<Change> {
  proved require every i in 0..in_order.size {
    every j in i..in_order.size { in_order[i].effective <= in_order[j].effective }
  }

  claim every date: Date { is_right(service_at(result, date), in_order, date) }
  claim every change in result {
    any event in in_order { event.effective == change.from }
  }

  claim is_in_order(result) and has_only_real_changes(result)

  var changes = List<Change>(), claimants = List<Carrier>()
  days = in_order.chunks_by(event => event.effective)
  prove every i in 1..days.size { days[i - 1][0].effective < days[i][0].effective }
  spec var done: [Event] = []
  for at, day in days {
    // The changes so far are right for the events so far.
    invariant every date: Date { is_right(service_at(changes, date), done, date) }

    // So are the claimants, from the last of those events on.
    invariant every date: Date {
      if every event in done { event.effective <= date } { are_claimants(claimants, done, date) }
    }

    invariant identical(done, days[..at].flat_map(it => it))
    invariant if at < days.size {
      every event in done { event.effective < days[at][0].effective }
    }

    invariant if at < days.size {
      every change in changes { change.from < days[at][0].effective }
    }

    invariant every change in changes {
      any event in in_order { event.effective == change.from }
    }

    spec was = changes
    spec before = claimants
    stood = standing(day)
    claimants = after_day(claimants, stood)
    prove every date: Date {
      if day[0].effective <= date { are_claimants(claimants, done + day, date) }
    } by {
      one_more_day(before, claimants, done, day, stood, day[0].effective, date)
    }

    service = service_of(claimants)
    spec after = service
    if service != latest_service(changes) {
      changes.push(Change { from: day[0].effective, service })
    }

    prove every date: Date { is_right(service_at(changes, date), done + day, date) } by {
      if date < day[0].effective {
        porting_rules.stays_right(service_at(was, date), done, done + day, date)
      } else {
        right_for_claimants(after, claimants, done + day, date)
      }
    }

    spec done = done + day
  }

  changes
}

// Returns those of one date's events that their carriers haven't replaced or withdrawn.
fn standing(day: [Event]) -> List<Event> {
  proved require every event in day { event.effective == day[0].effective }
  claim every event in result { day.has(event) }
  claim every event in day {
    result.has(event) == every other in day { not overrides(other, event) }
  }

  var latest = Map<Text, Event>()
  for at, event in day {
    invariant every carrier, top in latest { top.carrier == carrier and day.has(top) }
    invariant every seen in day[..at] {
      latest.get(seen.carrier) is some(top) and not seen.replaces(top)
    }

    if not (latest.get(event.carrier) is some(other) and other.replaces(event)) {
      latest[event.carrier] = event
    }
  }

  day.filter(event => not latest[event.carrier].replaces(event))
}

fn Event.replaces(self, other: Event) -> Bool {
  @carrier == other.carrier
    and @effective == other.effective
    and (@version > other.version
      or (@version == other.version and @action is :withdraw and other.action is not :withdraw))
}

// Returns the claimants at the end of a date, given the events that stand for it. A release only
// takes its own carrier out, since one that lost a number often reports that after the port.
fn after_day(before: [Carrier], day: [Event]) -> List<Carrier> {
  claim is_next(before, day, result)

  released = day.filter(event => event.action is :release).map(event => event.carrier)
  ported_in = day.filter(event => event.action is :port_in).map(event => event.carrier)
  prove every carrier: Carrier { released.has(carrier) == says(carrier, :release, day) }
  prove every carrier: Carrier { ported_in.has(carrier) == says(carrier, :port_in, day) }
  prove ported_in.is_empty() == not has_port_in(day)

  contenders = if ported_in.is_empty() { before } else { ported_in[..] }
  contenders.filter(carrier => not released.has(carrier))
}

fn service_of(claimants: [Carrier]) -> Service {
  claim is_service_of(result, claimants)

  first = claimants.min() else return :unassigned
  if claimants.all(carrier => carrier == first) { :served(first) } else { :disputed(first) }
}
