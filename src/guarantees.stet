// The rules in NOTES.md that compare two answers, proved of the replies that analysts are sent.
// Nothing calls this code.
import time { Date }
import ./answers { Period, block_on, number_history }
import ./ledger { Ledger }
import ./numbering { Block, Line }
import ./porting_rules { agree_through }
import ./replay { Event }

// Rules 2 and 3. A block's answer depends only on which of its events are dated on or before the
// date. It doesn't matter in what order they came, or what else is stored.
pub proof fn same_events_same_block_answer(a: Ledger, b: Ledger, block: Block, on: Date) {
  require every line in 0..1000 {
    agree_through(a.counted(block, line), b.counted(block, line), on)
  }

  claim block_on(a, block, on) == block_on(b, block, on)

  (first, second) = (block_on(a, block, on).numbers, block_on(b, block, on).numbers)
  prove every line in 0..1000 { first[line] == second[line] } by {
    rows_agree(
      first[line].status,
      first[line].carrier,
      second[line].status,
      second[line].carrier,
      a.counted(block, line),
      b.counted(block, line),
      on,
    )
  }
}

// Rule 2, for a number's history.
pub proof fn same_events_same_periods(a: Ledger, b: Ledger, block: Block, line: Line) {
  number = numbering.join(block, line)

  require every event: Event {
    a.counted(block, line).has(event) == b.counted(block, line).has(event)
  }

  claim number_history(a, number) == number_history(b, number)

  replay.same_events_same_history(a.events_of(block, line), b.events_of(block, line))
}

// Rule 3, for a number's history. A period that has begun by this date stays as it was, except that
// it may end on another date if it's still running then.
pub proof fn corrections_leave_earlier_periods_alone(
  before: Ledger,
  after: Ledger,
  block: Block,
  line: Line,
  date: Date,
) {
  number = numbering.join(block, line)

  require agree_through(before.counted(block, line), after.counted(block, line), date)

  claim every i, was in number_history(before, number).periods {
    if (was.from else date) <= date {
      number_history(after, number).periods.get(i) is some(now)
        and if was.covers(date) {
          now.covers(date) and now == Period { ..was, until: now.until }
        } else {
          now == was
        }
    }
  }

  numbering.split_undoes_join(block, line)
  replay.corrections_leave_earlier_history_alone(
    before.events_of(block, line),
    after.events_of(block, line),
    date,
  )
  replay.corrections_leave_earlier_history_alone(
    after.events_of(block, line),
    before.events_of(block, line),
    date,
  )
}

// Rule 4. An answer that was worked out at the block's current revision is still its answer.
pub proof fn same_revision_same_answer(earlier: Ledger, later: Ledger, block: Block, on: Date) {
  require later.follows(earlier), later.revision(block) == earlier.revision(block)
  claim block_on(earlier, block, on) == block_on(later, block, on)

  // The block has gained no event or void, so rules 2 and 3 apply.
  prove every line in 0..1000 {
    agree_through(earlier.counted(block, line), later.counted(block, line), on)
  } by {
    // Either would have raised its revision.
    ledger.same_revision_same_events(earlier, later, block, line)
  }

  same_events_same_block_answer(earlier, later, block, on)
}

// Rule 10. Once a key is void, answers and histories are as if it had sent nothing.
pub proof fn void_is_as_if_unsent(
  voided: Ledger,
  unsent: Ledger,
  key_id: Text,
  block: Block,
  line: Line,
  on: Date,
) {
  number = numbering.join(block, line)

  require voided.is_void(key_id), unsent.is_without(key_id, voided)

  claim block_on(voided, block, on) == block_on(unsent, block, on)
  claim number_history(voided, number) == number_history(unsent, number)

  same_events_same_block_answer(voided, unsent, block, on)
  same_events_same_periods(voided, unsent, block, line)
}

// A number's history and its block's answer never contradict each other.
pub proof fn periods_agree_with_block_answers(ledger: Ledger, block: Block, line: Line, on: Date) {
  row = block_on(ledger, block, on).numbers[line]
  periods = number_history(ledger, row.number).periods
  claim every period in periods {
    if period.covers(on) {
      period.status == row.status and period.carrier == row.carrier
    }
  }

  events = ledger.counted(block, line)
  prove every period in periods {
    if period.covers(on) {
      period.status == row.status and period.carrier == row.carrier
    }
  } by {
    rows_agree(period.status, period.carrier, row.status, row.carrier, events, events, on)
  }
}

proof fn rows_agree(
  status: answers.Status,
  carrier: replay.Carrier?,
  other_status: answers.Status,
  other_carrier: replay.Carrier?,
  a: [Event],
  b: [Event],
  on: Date,
) {
  require answers.is_right_row(status, carrier, a, on),
    answers.is_right_row(other_status, other_carrier, b, on)
  require agree_through(a, b, on)
  claim status == other_status and carrier == other_carrier

  if answers.service_in(status, carrier) is some(one)
      and answers.service_in(other_status, other_carrier) is some(other) {
    // Both are right for `b`.
    porting_rules.stays_right(one, a, b, on)

    // Only one answer can be.
    porting_rules.only_one_is_right(one, other, b, on)
  }
}
