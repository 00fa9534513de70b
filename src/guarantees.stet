// The rules in NOTES.md that compare two answers, proved of the replies that analysts are sent.
// Nothing calls this code.
import time { Date }
import ./answers { Period, block_on, number_history }
import ./ledger { Ledger }
import ./numbering { Block, Line }
import ./porting_rules { agree_through }
import ./replay { Event }

// Rules 2 and 3. A block's answer depends only on which of its events are dated on or before the
// date. It doesn't matter in what order they came, or what else is stored.
pub proof fn same_events_same_block_answer(
  a: Ledger,
  b: Ledger,
  block: Block,
  on: Date,
  as_of: Moment?,
) {
  require every line in 0..1000 {
    agree_through(a.known_events(block, line, as_of), b.known_events(block, line, as_of), on)
  }

  claim block_on(a, block, on, as_of) == block_on(b, block, on, as_of)

  (first, second) = (block_on(a, block, on, as_of).numbers, block_on(b, block, on, as_of).numbers)
  prove every line in 0..1000 { first[line] == second[line] } by {
    rows_agree(
      first[line].status,
      first[line].carrier,
      second[line].status,
      second[line].carrier,
      a.known_events(block, line, as_of),
      b.known_events(block, line, as_of),
      on,
    )
  }
}

// Rule 2, for a number's history.
pub proof fn same_events_same_periods(
  a: Ledger,
  b: Ledger,
  block: Block,
  line: Line,
  as_of: Moment?,
) {
  number = numbering.join(block, line)

  require every event: Event {
    a.known_events(block, line, as_of).has(event) == b.known_events(block, line, as_of).has(event)
  }

  claim number_history(a, number, as_of) == number_history(b, number, as_of)

  replay.same_events_same_history(a.events_of(block, line, as_of), b.events_of(block, line, as_of))
}

// Rule 3, for a number's history. A period that has begun by this date stays as it was, except that
// it may end on another date if it's still running then.
pub proof fn corrections_leave_earlier_periods_alone(
  before: Ledger,
  after: Ledger,
  block: Block,
  line: Line,
  date: Date,
  as_of: Moment?,
) {
  number = numbering.join(block, line)

  require agree_through(
    before.known_events(block, line, as_of),
    after.known_events(block, line, as_of),
    date,
  )

  claim every i, was in number_history(before, number, as_of).periods {
    if (was.from else date) <= date {
      number_history(after, number, as_of).periods.get(i) is some(now)
        and if was.covers(date) {
          now.covers(date) and now == Period { ..was, until: now.until }
        } else {
          now == was
        }
    }
  }

  numbering.split_undoes_join(block, line)
  replay.corrections_leave_earlier_history_alone(
    before.events_of(block, line, as_of),
    after.events_of(block, line, as_of),
    date,
  )
  replay.corrections_leave_earlier_history_alone(
    after.events_of(block, line, as_of),
    before.events_of(block, line, as_of),
    date,
  )
}

// Rule 4. An answer that was worked out at the block's current revision is still its answer.
pub proof fn same_revision_same_answer(
  earlier: Ledger,
  later: Ledger,
  block: Block,
  on: Date,
  as_of: Moment?,
) {
  require later.follows(earlier), later.revision(block) == earlier.revision(block)
  claim block_on(earlier, block, on, as_of) == block_on(later, block, on, as_of)

  // The block has gained no event, and the voids are the same, so rules 2 and 3 apply.
  prove every line in 0..1000 {
    agree_through(
      earlier.known_events(block, line, as_of),
      later.known_events(block, line, as_of),
      on,
    )
  } by {
    // Any such change would have raised its revision.
    ledger.same_revision_same_events(earlier, later, block, line, as_of)
  }

  same_events_same_block_answer(earlier, later, block, on, as_of)
}

// Rule 10. While a key is void, answers and histories are as if it had sent nothing.
pub proof fn void_is_as_if_unsent(
  voided: Ledger,
  unsent: Ledger,
  key_id: Text,
  block: Block,
  line: Line,
  on: Date,
  as_of: Moment?,
) {
  number = numbering.join(block, line)

  require if as_of is some(moment) {
    voided.was_void(key_id, moment)
  } else {
    voided.is_void(key_id)
  }

  require unsent.is_without(key_id, voided)

  claim block_on(voided, block, on, as_of) == block_on(unsent, block, on, as_of)
  claim number_history(voided, number, as_of) == number_history(unsent, number, as_of)

  same_events_same_block_answer(voided, unsent, block, on, as_of)
  same_events_same_periods(voided, unsent, block, line, as_of)
}

// Rule 11. What's worked out as of a settled moment is the same in every later state.
pub proof fn settled_answers_never_change(
  earlier: Ledger,
  later: Ledger,
  block: Block,
  line: Line,
  on: Date,
  as_of: Moment,
) {
  number = numbering.join(block, line)

  require later.follows(earlier), earlier.is_settled(as_of)

  claim block_on(earlier, block, on, as_of) == block_on(later, block, on, as_of)
  claim number_history(earlier, number, as_of) == number_history(later, number, as_of)

  // The same events count as of that moment, so rule 2 applies.
  ledger.settled_events_stay(earlier, later, block, line, as_of)
  same_events_same_block_answer(earlier, later, block, on, as_of)
  same_events_same_periods(earlier, later, block, line, as_of)
}

// A number's history and its block's answer never contradict each other.
pub proof fn periods_agree_with_block_answers(
  ledger: Ledger,
  block: Block,
  line: Line,
  on: Date,
  as_of: Moment?,
) {
  row = block_on(ledger, block, on, as_of).numbers[line]
  periods = number_history(ledger, row.number, as_of).periods
  claim every period in periods {
    if period.covers(on) {
      period.status == row.status and period.carrier == row.carrier
    }
  }

  events = ledger.known_events(block, line, as_of)
  prove every period in periods {
    if period.covers(on) {
      period.status == row.status and period.carrier == row.carrier
    }
  } by {
    rows_agree(period.status, period.carrier, row.status, row.carrier, events, events, on)
  }
}

proof fn rows_agree(
  status: answers.Status,
  carrier: replay.Carrier?,
  other_status: answers.Status,
  other_carrier: replay.Carrier?,
  a: [Event],
  b: [Event],
  on: Date,
) {
  require answers.is_right_row(status, carrier, a, on),
    answers.is_right_row(other_status, other_carrier, b, on)
  require agree_through(a, b, on)
  claim status == other_status and carrier == other_carrier

  if answers.service_in(status, carrier) is some(one)
      and answers.service_in(other_status, other_carrier) is some(other) {
    // Both are right for `b`.
    porting_rules.stays_right(one, a, b, on)

    // Only one answer can be.
    porting_rules.only_one_is_right(one, other, b, on)
  }
}
