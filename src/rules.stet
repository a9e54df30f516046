// The tests behind `State.rules`, in its order. Each compares the State before a change with the
// State after it. `was` and `changed` are one row in each of those, and `now` is the time.
//
// Some open papers, which main.stet only allows when they're called by way of `State.rules`.
import time
import server/private_rows
import ../share/paper { spent }
import ./allowance
import ./count
import ./roles { Role }
import ./state { Ballot, State }

// ## Every change

pub fn only_own_name(before: State, after: State, user_id: Str) -> Bool {
  after.names.all_changes(before.names, (member_id, _, _) => member_id == user_id)
}

pub fn openings_leave_48_hours(before: State, after: State, now: Moment) -> Bool {
  after.ballots.all_changes(before.ballots, (_, was, changed) => {
    ballot = changed else return true
    was is not none or ballot.stage is not :open or ballot.terms.closes_at - now >= 48h
  })
}

pub fn amendments_stay(before: State, after: State) -> Bool {
  after.amendments.all_old_rows(before.amendments, _ => before.is_sample and not after.is_sample)
}

// The sample is only loaded into a club with no ballots, and leaves none behind.
pub fn sample_is_apart(before: State, after: State) -> Bool {
  if after.is_sample { return before.ballots.size() == 0 }
  after.ballots.size() == 0 and after.papers.size() == 0 and after.amendments.size() == 0
}

// ## Ballots

// Whether the change leaves alone what only the greenkeeper may do. The server does the counting
// and the reminding.
pub fn posts_nothing(before: State, after: State) -> Bool {
  after.drafts.all_changes(before.drafts, (_, _, _) => false)
    and after.amendments.all_changes(before.amendments, (_, _, _) => false)
    and after.ballots.all_changes(before.ballots, (_, was, changed) => {
      changed?.stage is some(:counted(_)) or only_reminds(was, changed)
    })
}

pub fn terms_are_fixed(before: State, after: State) -> Bool {
  after.ballots.all_changes(
    before.ballots,
    (_, was, changed) => was is none or was?.terms == changed?.terms,
  )
}

// A new ballot takes the next number, and waits until no other is open.
pub fn ballots_take_turns(before: State, after: State) -> Bool {
  after.ballots.all_changes(before.ballots, (number, was, changed) => {
    was is not none
      or (number == before.ballots.size() + 1
        and changed?.stage == :open
        and not before.has_open_ballot())
  })
}

pub fn endings_are_final(before: State, after: State) -> Bool {
  after.ballots.all_old_rows(before.ballots, ballot => ballot.stage is :open)
}

// ## Papers

pub fn only_own_papers(before: State, after: State, user_id: Str, role: Role) -> Bool {
  after.papers.all_changes(before.papers, ((_, member_id), _, changed) => {
    member_id == user_id
      and roles.may(role, :vote)
      and (changed is none or changed?.owner == user_id)
  })
}

pub fn papers_are_in_time(before: State, after: State, now: Moment) -> Bool {
  after.papers.all_changes(before.papers, ((number, _), _, _) => {
    before.ballots.get(number) is some(ballot)
      and ballot.stage is :open
      and now < ballot.terms.closes_at
  })
}

pub fn papers_are_within_allowance(before: State, after: State) -> Bool {
  after.papers.all_changes(before.papers, ((number, member_id), _, _) => {
    reader = private_rows.read_as(member_id)
    spent(after.paper(number, reader)) <= allowance.held_in(before, number, reader)
  })
}

pub fn no_points_are_banked(before: State, after: State) -> Bool {
  after.papers.all_changes(before.papers, ((number, member_id), _, _) => {
    terms = before.ballots.get(number)?.terms else return false
    paper = after.paper(number, private_rows.read_as(member_id))
    paper.all(mark => terms.starts.any(start => not terms.period(start).covers(mark.day)))
  })
}

// ## Results

pub fn endings_are_timely(before: State, after: State, now: Moment) -> Bool {
  after.ballots.all_changes(before.ballots, (_, was, changed) => {
    ballot = changed else return true
    only_reminds(was, changed) or (ballot.stage is :counted(_)) == (now >= ballot.terms.closes_at)
  })
}

pub fn counts_are_true(before: State, after: State) -> Bool {
  after.ballots.all_changes(before.ballots, (number, _, changed) => {
    ballot = changed else return true
    :counted(saved) = ballot.stage else return true
    saved == count.of(ballot.terms, before.papers_in(number, private_rows.read_as))
  })
}

// ## Amendments

pub fn amendments_follow_on(before: State, after: State, now: Moment) -> Bool {
  after.amendments.all_changes(before.amendments, ((number, position), _, changed) => {
    amendment = changed else return true
    ballot = before.ballots.get(number) else return false
    closing_day = time.date(ballot.terms.closes_at + ballot.utc_offset)
    ballot.stage is :counted(_)
      and position == before.next_position(number)
      and amendment.posted_at == now
      and not (amendment.plan is :aerate(period) and period.start <= closing_day)
  })
}

pub fn credits_settle_at_opening(before: State, after: State) -> Bool {
  after.amendments.all_changes(before.amendments, ((number, _), _, changed) => {
    amendment = changed else return true
    amendment.moves_credit != before.has_ballot_after(number)
  })
}

// ## Reminders

pub fn reminders_come_due_once(before: State, after: State, now: Moment) -> Bool {
  after.ballots.all_changes(before.ballots, (_, was, changed) => {
    ballot = changed else return true
    ballot.is_reminded == (was?.is_reminded else false)
      or (only_reminds(was, changed) and ballot.terms.closes_at - now <= 24h)
  })
}

fn only_reminds(was: Ballot?, changed: Ballot?) -> Bool {
  was is some(ballot)
    and not ballot.is_reminded
    and changed == Ballot { ..ballot, is_reminded: true }
}

pub fn reminders_are_in_time(before: State, after: State, now: Moment) -> Bool {
  after.sent_reminders.all_changes(before.sent_reminders, ((number, _), was, changed) => {
    changed is none or (was is none and before.is_taking_real_votes(number, now))
  })
}
