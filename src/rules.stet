// The tests behind `State.rules`. Each compares the State before a change with the State after it.
import time
import ./roles { Role }
import ./state { Ballot, State }

pub fn terms_are_fixed(before: State, after: State) -> Bool {
  after.ballots.all_changes(
    before.ballots,
    (_, was, now) => was is none or was?.terms == now?.terms,
  )
}

// A new ballot takes the next number, and waits until no other is open.
pub fn ballots_take_turns(before: State, after: State) -> Bool {
  after.ballots.all_changes(before.ballots, (number, was, now) => {
    was is not none
      or (number == before.ballots.size() + 1
        and now?.stage == :open
        and not before.has_open_ballot())
  })
}

pub fn openings_leave_48_hours(before: State, after: State, now: Moment) -> Bool {
  after.ballots.all_changes(before.ballots, (_, was, changed) => {
    ballot = changed else return true
    was is not none or ballot.stage is not :open or ballot.terms.closes_at - now >= 48h
  })
}

pub fn endings_are_final(before: State, after: State) -> Bool {
  after.ballots.all_old_rows(before.ballots, ballot => ballot.stage is :open)
}

pub fn endings_are_timely(before: State, after: State, now: Moment) -> Bool {
  after.ballots.all_changes(before.ballots, (_, was, changed) => {
    ballot = changed else return true
    only_reminds(was, changed) or (ballot.stage is :counted(_)) == (now >= ballot.terms.closes_at)
  })
}

// Whether the change leaves alone what only the greenkeeper may do. The server does the counting
// and the reminding.
pub fn posts_nothing(before: State, after: State) -> Bool {
  after.drafts.all_changes(before.drafts, (_, _, _) => false)
    and after.amendments.all_changes(before.amendments, (_, _, _) => false)
    and after.ballots.all_changes(before.ballots, (_, was, now) => {
      now?.stage is some(:counted(_)) or only_reminds(was, now)
    })
}

fn only_reminds(was: Ballot?, now: Ballot?) -> Bool {
  was is some(ballot) and not ballot.is_reminded and now == Ballot { ..ballot, is_reminded: true }
}

pub fn reminders_come_due_once(before: State, after: State, now: Moment) -> Bool {
  after.ballots.all_changes(before.ballots, (_, was, changed) => {
    ballot = changed else return true
    ballot.is_reminded == (was?.is_reminded else false)
      or (only_reminds(was, changed) and ballot.terms.closes_at - now <= 24h)
  })
}

pub fn only_own_papers(before: State, after: State, user_id: Str, role: Role) -> Bool {
  after.papers.all_changes(before.papers, ((_, member_id), _, now) => {
    member_id == user_id and roles.may(role, :vote) and (now is none or now?.owner == user_id)
  })
}

pub fn papers_are_in_time(before: State, after: State, now: Moment) -> Bool {
  after.papers.all_changes(before.papers, ((number, _), _, _) => {
    before.ballots.get(number) is some(ballot)
      and ballot.stage is :open
      and now < ballot.terms.closes_at
  })
}

pub fn amendments_follow_on(before: State, after: State, now: Moment) -> Bool {
  after.amendments.all_changes(before.amendments, ((number, position), _, changed) => {
    amendment = changed else return true
    ballot = before.ballots.get(number) else return false
    closing_day = time.date(ballot.terms.closes_at + ballot.utc_offset)
    ballot.stage is :counted(_)
      and position == before.next_position(number)
      and amendment.posted_at == now
      and not (amendment.plan is :aerate(period) and period.start <= closing_day)
  })
}

pub fn credits_settle_at_opening(before: State, after: State) -> Bool {
  after.amendments.all_changes(before.amendments, ((number, _), _, changed) => {
    amendment = changed else return true
    amendment.moves_credit != before.has_ballot_after(number)
  })
}

// The sample is only loaded into a club with no ballots, and leaves none behind.
pub fn sample_is_apart(before: State, after: State) -> Bool {
  if after.is_sample { return before.ballots.size() == 0 }
  after.ballots.size() == 0 and after.papers.size() == 0 and after.amendments.size() == 0
}
