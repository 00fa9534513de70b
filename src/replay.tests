import random

pub fn march(day: Int) -> Date { Date.of(2026, 3, day) else panic("March has that day") }

fn said(carrier: Carrier, action: Action, day: Int, version: Version = 1) -> Event {
  Event { effective: march(day), carrier, version, action }
}

test "a number is unassigned until the date of its first port-in" {
  events = [said("acme", :port_in, 5)]
  expect service_on([], march(5)) == :unassigned
  expect service_on(events, march(4)) == :unassigned
  expect service_on(events, march(5)) == :served("acme")
}

test "the losing carrier's release doesn't undo a port, even if it's dated later" {
  events = [
    said("acme", :port_in, 1),
    said("bell", :port_in, 5),
    said("acme", :release, each(5, 6)),
  ]
  expect service_on(events, march(9)) == :served("bell")
}

test "the serving carrier's release leaves the number unassigned" {
  events = [said("acme", :release, 5), said("acme", :port_in, 1)]
  expect history(events) == [
    Change { from: march(1), service: :served("acme") },
    Change { from: march(5), service: :unassigned },
  ]
}

test "two port-ins on one date are disputed until one is withdrawn" {
  events: List<Event> = [said("bell", :port_in, 5), said("acme", :port_in, 5)]
  expect service_on(events, march(5)) == :disputed("acme")
  expect service_on(events + [said("acme", :withdraw, 5)], march(5)) == :served("bell")
}

test "a carrier can't withdraw or outrank another's event" {
  events = [said("bell", :port_in, 5), said("acme", each(Action.withdraw, :release), 5, version: 9)]
  expect service_on(events, march(5)) == :served("bell")
}

test "a withdrawn port-in gives the number back, and a higher version restores it" {
  events: List<Event> = [
    said("acme", :port_in, 1),
    said("bell", :port_in, 5),
    said("bell", :withdraw, 5),
  ]
  expect service_on(events, march(5)) == :served("acme")
  expect service_on(events + [said("bell", :port_in, 5, version: 2)], march(5)) == :served("bell")
}

test "a number can pass through a carrier within one date" {
  events: List<Event> = [
    said("cora", :port_in, 1),
    said("acme", :port_in, 5),
    said("acme", :release, 5),
  ]
  expect service_on(events, march(5)) == :unassigned
  expect service_on(events + [said("bell", :port_in, 5)], march(5)) == :served("bell")
}

// There are few of each, so that generated events often collide.
pub type SampleCarrier = acme | bell | cora
pub type SampleDay = Int where 1 <= it <= 4
pub type SampleVersion = Int where 1 <= it <= 3
pub data Sample { carrier: SampleCarrier, action: Action, day: SampleDay, version: SampleVersion }

fn Sample.event(self) -> Event { said(@carrier.name, @action, @day, @version) }

fn model_says(samples: [Sample], carrier: SampleCarrier, action: Action, day: Int) -> Bool {
  own = samples.filter(sample => sample.carrier == carrier and sample.day == day)
  newest = own.filter(sample => own.all(other => other.version <= sample.version))
  newest.any(sample => sample.action == action) and newest.all(sample => sample.action != :withdraw)
}

// A slow model, which looks back from the day for the last port-ins, and then for their releases.
pub fn model(samples: [Sample], on: Int) -> Service {
  for day in reverse 1..=on {
    if not SampleCarrier.all.any(carrier => model_says(samples, carrier, :port_in, day)) {
      continue
    }

    claimants = SampleCarrier.all.filter(carrier => {
      model_says(samples, carrier, :port_in, day) and not samples.any(later => {
        day <= later.day <= on and model_says(samples, carrier, :release, later.day)
      })
    })

    first = claimants.first() else return :unassigned
    return if claimants.size == 1 { :served(first.name) } else { :disputed(first.name) }
  }

  :unassigned
}

fn check_against_model(samples: [Sample]) {
  events = samples.map(sample => sample.event())
  var expected = List<Change>()
  for day in 1..=5 {
    service = model(samples, day)
    expect service_on(events, march(day)) == service
    if service != model(samples, day - 1) { expected.push(Change { from: march(day), service }) }
  }

  expect history(events) == expected
}

test "each date's answer and the history agree with the model" (samples: List<Sample>) {
  check_against_model(samples)
}

test "shuffling or repeating events changes nothing" (samples: List<Sample>, seed: u64) {
  events = samples.map(sample => sample.event())
  var shuffled = events + events.first_items(3), rng = random.new(seed)
  rng.shuffle(edit shuffled)
  expect history(shuffled) == history(events)
}

// Three carriers port a number in, and each then releases it on any of these dates, or never.
test "every way of releasing a disputed number agrees with the model" {
  var samples = List<Sample>()
  for carrier in SampleCarrier.all {
    samples.push(Sample { carrier, action: :port_in, day: 2, version: 1 })
    if SampleDay.of(each(0..=4)) is some(day) {
      samples.push(Sample { carrier, action: :release, day, version: 1 })
    }
  }

  check_against_model(samples)
}
