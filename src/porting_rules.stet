// Who serves a number, as README.md and NOTES.md define it. The replay is proved against these
// definitions, so they mustn't call its code. They only ask which events there are, and never in
// what order or how many times.
import time { Date }
import ./replay { Carrier, Event, Service }

// Of one carrier's events for a date, the highest version counts, and a withdrawal wins a tie.
pub spec fn overrides(newer: Event, older: Event) -> Bool {
  if newer.carrier != older.carrier or newer.effective != older.effective { return false }
  if newer.action is :withdraw and older.action is not :withdraw {
    newer.version >= older.version
  } else {
    newer.version > older.version
  }
}

// The events that have taken effect by this date, and haven't been replaced or withdrawn.
pub spec fn in_force(events: [Event], date: Date) -> [Event] {
  opaque

  claim every event: Event {
    result.has(event)
      == (events.has(event)
        and event.effective <= date
        and every other in events { not overrides(other, event) })
  }

  events.filter(event => event.effective <= date and not events.any(it => overrides(it, event)))
}

// True if the carrier ported the number in on its latest port-in date, and hasn't released it on
// that date or since. `live` is the events in force.
pub spec fn is_claimant(carrier: Carrier, live: [Event]) -> Bool {
  any port in live {
    port.action is :port_in
      and port.carrier == carrier
      and (every event in live {
        if event.action is :port_in { event.effective <= port.effective }
      })
      and every event in live {
        if event.action is :release and event.carrier == carrier {
          event.effective < port.effective
        }
      }
  }
}

// True if this is the service that the events in force give the number. It has no claimant, just
// one, or several, of which the one whose code sorts first is named.
pub spec fn is_outcome(service: Service, live: [Event]) -> Bool {
  match service {
    :unassigned => every other: Carrier { not is_claimant(other, live) }
    :served(carrier) => every other: Carrier { is_claimant(other, live) == (other == carrier) }
    :disputed(carrier) => is_claimant(carrier, live)
      and (any other: Carrier { is_claimant(other, live) and other != carrier })
      and every other: Carrier {
        if is_claimant(other, live) { carrier <= other }
      }
  }
}

// True if this is the right answer for the date, given all of the number's events.
pub spec fn is_right(service: Service, events: [Event], date: Date) -> Bool {
  opaque
  is_outcome(service, in_force(events, date))
}

pub spec fn agree_through(a: [Event], b: [Event], date: Date) -> Bool {
  every event: Event {
    if event.effective <= date { a.has(event) == b.has(event) }
  }
}

pub proof fn same_events_same_outcome(service: Service, a: [Event], b: [Event]) {
  require every event: Event { a.has(event) == b.has(event) }
  require is_outcome(service, a)
  claim is_outcome(service, b)

  prove every carrier: Carrier { is_claimant(carrier, a) == is_claimant(carrier, b) }
}

// An answer depends only on which events are dated on or before its date.
pub proof fn stays_right(service: Service, a: [Event], b: [Event], date: Date) {
  require is_right(service, a, date), agree_through(a, b, date)
  claim is_right(service, b, date)

  same_events_same_outcome(service, in_force(a, date), in_force(b, date))
}

pub proof fn same_events_same_answers(a: [Event], b: [Event]) {
  require every event: Event { a.has(event) == b.has(event) }
  claim every service: Service {
    every date: Date { is_right(service, a, date) == is_right(service, b, date) }
  } by {
    if is_right(service, a, date) { stays_right(service, a, b, date) }

    // The same holds the other way round.
    if is_right(service, b, date) { stays_right(service, b, a, date) }
  }
}

// The rules never allow two answers.
pub proof fn only_one_is_right(a: Service, b: Service, events: [Event], date: Date) {
  require is_right(a, events, date), is_right(b, events, date)
  claim a == b
}

// The next three are the harms that the rules are there to prevent, in words of their own.

// True if its carrier has sent nothing else for this date, at this version or a higher one.
spec fn is_unchallenged(event: Event, events: [Event]) -> Bool {
  every other in events {
    other == event
      or other.carrier != event.carrier
      or other.effective != event.effective
      or other.version < event.version
  }
}

// No carrier is named for a port-in that it withdrew or replaced, or after it has released the
// number, or after another carrier has ported it in.
pub proof fn named_carrier_has_the_number(service: Service, events: [Event], date: Date) {
  require is_right(service, events, date)
  claim if service is :served(carrier) | :disputed(carrier) {
    any port in events {
      port.carrier == carrier
        and port.action is :port_in
        and port.effective <= date
        and (every own in events {
          if own.carrier == carrier and own.effective == port.effective {
            own.version < port.version or (own.version == port.version and own.action is :port_in)
          }
        })
        and every later in events {
          if port.effective < later.effective <= date and is_unchallenged(later, events) {
            later.action is :withdraw or (later.action is :release and later.carrier != carrier)
          }
        }
    }
  }
}

// A carrier doesn't lose a number because of another's release, withdrawal or earlier port-in.
pub proof fn only_a_port_in_takes_a_number(
  port: Event,
  service: Service,
  events: [Event],
  date: Date,
) {
  require is_right(service, events, date)
  require events.has(port), port.action is :port_in, port.effective <= date
  require every other in events {
    if other != port and port.effective <= other.effective <= date {
      other.carrier != port.carrier and other.action is not :port_in
    }
  }

  claim service == :served(port.carrier)
}

// A number is never unassigned while a carrier claims it, whatever its rivals have done.
pub proof fn claimed_number_is_assigned(
  port: Event,
  service: Service,
  events: [Event],
  date: Date,
) {
  require is_right(service, events, date)
  require in_force(events, date).has(port), port.action is :port_in
  require every other in in_force(events, date) {
    match other.action {
      :port_in => other.effective <= port.effective
      :release => other.carrier != port.carrier or other.effective < port.effective
      :withdraw => true
    }
  }

  claim service is not :unassigned
}
