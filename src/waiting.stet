// Divides the days for which a job was open among those it was waiting on. A job is open from the
// day it opened up to, but not including, the day it ended.
import time { DayNumber }

pub type Party = tenant | office | contractor

// From this day on, the job is waiting on this party.
pub data Turn { day: DayNumber, party: Party }
pub data Period { party: Party, days: Int }

// Until a note says otherwise, it's the office's move.
pub const first_party = Party.office

// The last turn on or before a day says who that day is charged to.
pub spec fn charged_on(day: Int, turns: [Turn]) -> Party {
  last = turns.last() else return :office
  if last.day <= day { last.party } else { charged_on(day, turns[..turns.size - 1]) }
}

pub spec fn days_charged(party: Party, from: Int, to: Int, turns: [Turn]) -> Int {
  decreases max(to - from, 0)

  if to <= from { return 0 }
  days_charged(party, from, to - 1, turns) + if charged_on(to - 1, turns) == party { 1 } else { 0 }
}

spec fn days_in(periods: [Period], party: Party) -> Int {
  periods.sum(period => if period.party == party { period.days } else { 0 })
}

pub data Totals { tenant: Int, office: Int, contractor: Int }

// `periods` has the wait before the first turn, and then the wait after each turn.
pub data Account { periods: List<Period>, totals: Totals }

pub fn account(opened: DayNumber, ended: DayNumber, turns: [Turn]) -> Account {
  proved require opened <= ended
  proved require every index in 1..turns.size { turns[index - 1].day <= turns[index].day }

  // The waiting periods add up to the whole time open, and none is negative.
  claim result.periods.size == turns.size + 1
  claim result.periods.sum(period => period.days) == ended - opened
  claim every period in result.periods { period.days >= 0 }
  claim result.totals.tenant + result.totals.office + result.totals.contractor == ended - opened

  // Nobody is charged for a day on which the job was waiting on someone else.
  claim result.totals.tenant == days_charged(:tenant, opened, ended, turns)
  claim result.totals.office == days_charged(:office, opened, ended, turns)
  claim result.totals.contractor == days_charged(:contractor, opened, ended, turns)

  var periods = List<Period>(), since = opened, party = first_party
  proof no_turns(opened, ended)
  for index, turn in turns {
    invariant since == if index == 0 { opened } else { turns[index - 1].day.clamp(opened, ended) }

    // The periods so far reach from the opening to `since`, with no gap or overlap.
    invariant periods.sum(period => period.days) == since - opened
    invariant every who: Party {
      every to in since..=ended {
        days_charged(who, opened, to, turns[..index])
          == days_in(periods, who) + if who == party { to - since } else { 0 }
      }
    }

    // A note from before the job opened takes effect when it opens, and one from after it ended
    // has no days left to affect.
    day = turn.day.clamp(opened, ended)
    prove every who: Party {
      every to in day..=ended {
        days_charged(who, opened, to, turns[..index + 1])
          == days_charged(who, opened, day, turns[..index])
            + if who == turn.party { to - day } else { 0 }
      }
    } by {
      last_turn(who, opened, day, to, turns[..index + 1])
    }

    periods.push(Period { party, days: day - since })
    since = day
    party = turn.party
  }

  periods.push(Period { party, days: ended - since })
  prove every who: Party {
    days_in(periods, who) == days_charged(who, opened, ended, turns)
  }

  totals = Totals {
    tenant: total(periods, :tenant),
    office: total(periods, :office),
    contractor: total(periods, :contractor),
  }

  Account { periods, totals }
}

fn total(periods: [Period], party: Party) -> Int {
  claim result == days_in(periods, party)

  periods.filter(period => period.party == party).sum(period => period.days)
}

proof fn no_turns(from: Int, to: Int) {
  decreases max(to - from, 0)
  claim every who: Party {
    every day in from..=to {
      days_charged(who, from, day, []) == if who == :office { day - from } else { 0 }
    }
  }

  if from < to { no_turns(from, to - 1) }
}

// The last turn takes the days from `split` on, and leaves the earlier ones as they were.
proof fn last_turn(who: Party, from: Int, split: Int, to: Int, turns: [Turn]) {
  decreases max(to - from, 0)
  require turns.size > 0 and from <= split <= to
  require split == from or split <= turns[turns.size - 1].day
  require split == to or split >= turns[turns.size - 1].day
  claim days_charged(who, from, to, turns)
    == days_charged(who, from, split, turns[..turns.size - 1])
      + if who == turns[turns.size - 1].party { to - split } else { 0 }

  if from < to { last_turn(who, from, min(split, to - 1), to - 1, turns) }
}
