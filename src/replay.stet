// Works out who served one number, by replaying its events in effective-date order. Nothing here
// knows when an event arrived.
import time { Date }

pub type Carrier = Text
  where 1 <= it.size <= 32 and it.bytes.all(byte => byte is 'a'..='z' | '0'..='9' | '-'),
    "must be 1 to 32 lower-case letters, digits or hyphens"

pub type Version = Int where it >= 1

// A carrier speaks only for itself. It began serving the number, it stopped, or it takes back what
// it said about that date.
pub type Action = port_in | release | withdraw

pub data Event { effective: Date, carrier: Carrier, version: Version, action: Action }

// A number is disputed if another carrier ported it in on the same date as the one that serves it.
pub type Service = unassigned | served(Carrier) | disputed(Carrier)

pub fn Service.carrier(self) -> Carrier? {
  match self {
    :unassigned => none
    :served(carrier) | :disputed(carrier) => carrier
  }
}

// The number has this service from this date until the next Change.
pub data Change { from: Date, service: Service }

fn Event.replaces(self, other: Event) -> Bool {
  @carrier == other.carrier
    and @effective == other.effective
    and (@version > other.version
      or (@version == other.version and @action is :withdraw and other.action is not :withdraw))
}

// Returns those of one date's events that their carriers haven't replaced or withdrawn.
fn standing(day: [Event]) -> List<Event> {
  var latest = Map<Text, Event>()
  for event in day {
    if not (latest.get(event.carrier) is some(other) and other.replaces(event)) {
      latest[event.carrier] = event
    }
  }

  day.filter(event => not latest[event.carrier].replaces(event))
}

// Returns the service at the end of a date, given the events that stand for it.
fn after_day(before: Service, day: [Event]) -> Service {
  released = day.filter(event => event.action is :release).map(event => event.carrier)
  ported_in = day.filter(event => event.action is :port_in).map(event => event.carrier)
  kept = ported_in.filter(carrier => not released.has(carrier))
  if kept.min() is some(first) {
    return if kept.all(carrier => carrier == first) { :served(first) } else { :disputed(first) }
  }

  // Only the serving carrier's release counts. The carrier that lost a number often reports that
  // after the port, and mustn't take it from the one that gained it.
  is_released = before.carrier() is some(serving) and released.has(serving)
  if is_released or not ported_in.is_empty() { :unassigned } else { before }
}

fn latest_service(changes: [Change]) -> Service { changes.last()?.service else :unassigned }

// Returns each change in the number's service, oldest first. It's unassigned before the first.
pub fn history(events: [Event]) -> List<Change> {
  // No two different events tie, so the order that they came in leaves no trace.
  in_order = events.sorted_by(
    event => (event.effective, event.carrier[..], event.version, Int(event.action))
  )
  var changes = List<Change>()
  for day in in_order.chunks_by(event => event.effective) {
    before = latest_service(changes)
    service = after_day(before, standing(day))
    if service != before { changes.push(Change { from: day[0].effective, service }) }
  }

  changes
}

pub fn service_on(events: [Event], date: Date) -> Service {
  latest_service(history(events.filter(event => event.effective <= date)))
}
