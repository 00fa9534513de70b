import server/saved_state
import ./ledger { Report }
import ./replay { Sample, march }

// Events go to the first, the second or the last number of the block.
type Place = first | second | last

table line_of(place: Place) -> numbering.Line {
  :first  => 0
  :second => 1
  :last   => 999
}

test "a block's answer and each number's history agree with the model" (
  sent: List<(Place, Sample)>,
  on: replay.SampleDay,
) {
  var stored = Ledger.empty(), tx = saved_state.fake_tx("key:k", Moment.epoch())
  for (place, sample) in sent {
    report = Report {
      line: line_of(place),
      effective: march(sample.day),
      version: sample.version,
      action: sample.action,
    }

    _ = stored.record(edit tx, ledger.fake_submitter(sample.carrier.name), "1212555", [report])
  }

  answer = block_on(stored, "1212555", march(on), none)
  for place in Place.all {
    expected = replay.model(sent.filter(it => it.0 == place).map(it => it.1), on)
    row = answer.numbers[line_of(place)]
    expect (row.status, row.carrier) == (status_of(expected), expected.carrier())

    covering = number_history(stored, row.number, none).periods.filter(period => {
      (period.from else march(1)) <= march(on) < (period.until else march(31))
    })

    expect covering.map(period => (period.status, period.carrier)) == [(row.status, row.carrier)]
  }
}
