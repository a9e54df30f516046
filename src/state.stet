// What the server saves, and the rules that it follows. Rows are held in memory, and each change is
// synced to a log on disk before the reply is sent.
import server/members
import server/private_rows { Private, Reader }
import server/saved_state { Tx }
import server/store
import ../share/paper { Mark, Paper }
import ../share/plan { Plan }
import ../share/signing_in { idle_limit }
import ../share/terms { Terms, UtcOffset }
import ./count { Count }
import ./roles { Role }
import ./rules
import ./settlement

// A form shows the message that follows each `where`.
pub type UserName = Text
  where not it.is_blank() and it.char_count() <= 100, "Enter a name of up to 100 characters."

pub type ClubName = Text
  where not it.is_blank() and it.char_count() <= 60, "Enter a name of up to 60 characters."

pub data SavedDraft { terms: Terms }

pub type Reason = Text
  where not it.is_blank() and it.char_count() <= 300, "Give a reason of up to 300 characters."

pub type Stage = open | counted(Count) | withdrawn(reason: Reason)

// `utc_offset` is that of the club's clock at closing. `is_reminded` is set when the time for its
// reminders comes, even if there's nobody to send one to.
pub data Ballot {
  terms: Terms,
  stage: Stage,
  utc_offset: UtcOffset = 0s,
  is_reminded: Bool = false,
}

// Returns none if the ballot has ended, or has had its reminders.
pub fn Ballot.reminder_time(self) -> Moment? {
  if @stage is not :open or @is_reminded { return none }
  @terms.closes_at - 24h
}

pub data Reminding {}
pub data BallotIndexes { closes: store.Due, reminds: store.Due<Reminding> }

pub BallotIndexes is store.Indexes<Int, Ballot> {
  fn add_keys(edit self, _number: Int, ballot: Ballot) {
    if ballot.stage is :open { @closes.add(ballot.terms.closes_at) }
    @reminds.add(ballot.reminder_time())
  }
}

pub data SavedPaper { marks: Paper }

// `moves_credit` is false if a later ballot had already opened, which settles the credits.
pub data Amendment { plan: Plan, reason: Reason, posted_at: Moment, moves_credit: Bool }

pub type State {
  pub names: store.Table<Text, UserName> = store.Table(),     // by user id
  pub drafts: store.Table<Text, SavedDraft> = store.Table(),  // by id

  // Ballots are numbered from 1, in the order that they were opened.
  pub ballots: store.Table<Int, Ballot, store.InMemory, BallotIndexes> = store.Table(),

  // By ballot and member. main.stet lists the only functions that can look inside one.
  pub papers: store.Table<(Int, Text), Private<SavedPaper>> = store.Table(),

  // By ballot and position. Each ballot's are numbered from 1, in the order that they were posted.
  pub amendments: store.Table<(Int, Int), Amendment> = store.Table(),

  // When each reminder was handed to the relay, by ballot and member. It may not have arrived.
  pub sent_reminders: store.Table<(Int, Text), Moment> = store.Table(),

  // When each invitee was last sent a link, by user id. invitations.stet keeps this up.
  pub link_sent_at: store.Table<Text, Moment> = store.Table(),

  pub club_name: ClubName? = none,

  // While the sample club is loaded, every ballot is only practice.
  pub is_sample: Bool = false,
}

pub State is store.Tables { link_sent_at as "invitations" }

pub fn State.next_number(self) -> Int { @ballots.size() + 1 }

pub fn State.has_open_ballot(self) -> Bool {
  // A rule and the code both call this, so only this claim would notice a mistake in it.
  claim result == any number: Int { @ballots.row(number) is some(found) and found.stage is :open }

  @ballots.all().values().any(ballot => ballot.stage is :open)
}

pub fn State.is_taking_real_votes(self, number: Int, now: Moment) -> Bool {
  ballot = @ballots.get(number) else return false
  not @is_sample and ballot.stage is :open and now < ballot.terms.closes_at
}

pub fn State.has_ballot_after(self, number: Int) -> Bool {
  claim result == any later: Int { later > number and @ballots.row(later) is not none }

  @ballots.all().keys().any(later => later > number)
}

// A ballot's amendments and their positions, oldest first.
pub fn State.amendments_to(self, number: Int) -> List<(Int, Amendment)> {
  // Each is there once, in order, and no other ballot's is.
  claim every entry in result { @amendments.row((number, entry.0)) == entry.1 }
  claim every position: Int {
    @amendments.row((number, position)) is none or result.any(entry => entry.0 == position)
  }

  claim every j in 0..result.size {
    every i in 0..j { result[i].0 < result[j].0 }
  }

  rows = @amendments.all().under(number).to_list()
  prove every i in 0..rows.size { rows[i].0.0 == number }
  prove every j in 0..rows.size {
    every i in 0..j { rows[i].0.1 < rows[j].0.1 }
  }

  rows.map((((_, position), amendment)) => (position, amendment))
}

pub fn State.next_position(self, number: Int) -> Int {
  claim every position: Int {
    @amendments.row((number, position)) is none or position < result
  }

  (@amendments_to(number).last()?.0 else 0) + 1
}

// Every paper in a ballot, for a caller that can make a Reader for anyone.
pub fn State.papers_in(self, number: Int, reader_for: pure fn(Str) -> Reader) -> List<Paper> {
  proved require every id: Text { reader_for(id).owner == id }
  claim result == @voters_in(number).map(id => @marks_of(number, id))

  @voters_in(number).map(id => @paper(number, reader_for(id)))
}

pub fn State.voters_in(self, number: Int) -> List<Text> {
  // Nobody's paper is left out of the count, or is in it twice, and no other ballot's is in it.
  claim every id: Text { result.has(id) == (@papers.row((number, id)) is not none) }
  claim result.all_distinct(id => id)

  @papers.keys_in(:under(number)).map(((_, member_id)) => member_id)
}

// The paper of the member whom `reader` is for. It's empty if they haven't voted.
pub fn State.paper(self, number: Int, reader: Reader) -> Paper {
  claim result == @marks_of(number, reader.owner)

  stored = @papers.get((number, reader.owner)) else return []
  saved = stored.read(reader) else panic("a paper is filed under its owner")
  saved.marks
}

// What's saved under this ballot and this member. Only claims can call it.
pub spec fn State.marks_of(self, number: Int, member_id: Str) -> [Mark] {
  stored = @papers.row((number, member_id)) else return []
  saved = stored.read(private_rows.read_as(member_id)) else return []
  saved.marks
}

pub const database = saved_state.Database<State>.new()

// Users sign in with an email address that they've shown is theirs. Their session is in a cookie.
pub const store_options: saved_state.Options = saved_state.Options {
  members: members.Options {
    token_transport: :cookie,
    names: :confirmed_emails,
    idle_timeout: idle_limit,
    // So that a secretary who leaves can be removed by another.
    top_role: Role.secretary.rank(),
  },
}

pub State is saved_state.Stored {
  keeps_members = true
  keeps_jobs = true
  staff_role = Role.secretary.rank()  // The lowest rank for an export that takes `Staff`.

  // This runs after every change, whichever mutation, job or sign-up made it. If a rule is broken,
  // nothing is saved. Each `proved require` here and below is also proved for every mutation and
  // job. The rules' tests are in rules.stet.
  fn rules(before: State, after: State, edit tx: Tx) {
    // A new table won't compile until it's listed here, so decide then what rules it needs.
    State {
      names: _,
      drafts: _,
      ballots: _,
      papers: _,
      amendments: _,
      sent_reminders: _,
      link_sent_at: _,
      club_name: _,
      is_sample,
    } = after

    rules_for_every_change(before, after, edit tx)

    // The sample comes and goes with a whole history, so the other rules can't judge that change.
    if is_sample != before.is_sample { return rule_for_the_sample(before, after, edit tx) }

    rules_for_ballots(before, after, edit tx)
    rules_for_papers(before, after, edit tx)
    rules_for_results(before, after, edit tx)
    rules_for_amendments(before, after, edit tx)
    rules_for_reminders(before, after, edit tx)

    // Between them, the rules keep a member's points from changing once a ballot has opened.
    if not tx.skips_proof {
      proved require settlement.leaves_settled_ballots_alone(before, after)
    }
  }
}

fn rules_for_every_change(before: State, after: State, edit tx: Tx) {
  kept_names = tx.keeps_rule(
    "only the secretary can set someone else's name",
    rules.only_own_name(before, after, tx.user_id) or tx.role >= Role.secretary.rank(),
  )
  proved require kept_names

  kept_club_name = tx.keeps_rule(
    "only the secretary names the club",
    after.club_name == before.club_name or tx.role >= Role.secretary.rank(),
  )
  proved require kept_club_name

  kept_time_to_vote = tx.keeps_rule(
    "a ballot opens at least 48 hours before it closes",
    rules.openings_leave_48_hours(before, after, tx.now),
  )
  proved require kept_time_to_vote

  kept_record = tx.keeps_rule(
    "an amendment is never edited or removed, except by clearing the sample",
    rules.amendments_stay(before, after),
  )
  proved require kept_record
}

fn rule_for_the_sample(before: State, after: State, edit tx: Tx) {
  kept_apart = tx.keeps_rule(
    "the secretary's sample never mixes with real ballots",
    roles.with_rank(tx.role) is :secretary and rules.sample_is_apart(before, after),
  )
  proved require kept_apart
}

fn rules_for_ballots(before: State, after: State, edit tx: Tx) {
  kept_posting = tx.keeps_rule(
    "only the greenkeeper or the secretary drafts, opens, withdraws or amends a ballot",
    roles.may(roles.with_rank(tx.role), :run_ballots) or rules.posts_nothing(before, after),
  )
  proved require kept_posting

  kept_terms = tx.keeps_rule(
    "a ballot's terms are fixed once voting opens",
    rules.terms_are_fixed(before, after),
  )
  proved require kept_terms

  kept_turns =
    tx.keeps_rule("one ballot is open at a time", rules.ballots_take_turns(before, after))
  proved require kept_turns

  kept_endings =
    tx.keeps_rule("a ballot that has ended never changes", rules.endings_are_final(before, after))
  proved require kept_endings
}

fn rules_for_papers(before: State, after: State, edit tx: Tx) {
  kept_owners = tx.keeps_rule(
    "only a member has a paper, and only they can change it",
    rules.only_own_papers(before, after, tx.user_id, roles.with_rank(tx.role)),
  )
  proved require kept_owners

  kept_deadline =
    tx.keeps_rule("no paper changes after closing", rules.papers_are_in_time(before, after, tx.now))
  proved require kept_deadline

  kept_allowance = tx.keeps_rule(
    "nobody spends more than they hold",
    rules.papers_are_within_allowance(before, after),
  )
  proved require kept_allowance

  kept_stakes = tx.keeps_rule(
    "no points go on a day that every date spoils",
    rules.no_points_are_banked(before, after),
  )
  proved require kept_stakes
}

fn rules_for_results(before: State, after: State, edit tx: Tx) {
  kept_wait = tx.keeps_rule(
    "no real ballot is counted before it closes, or withdrawn after",
    after.is_sample or rules.endings_are_timely(before, after, tx.now),
  )
  proved require kept_wait

  kept_counts = tx.keeps_rule(
    "a result is the count of the ballot's papers",
    rules.counts_are_true(before, after),
  )
  proved require kept_counts
}

fn rules_for_amendments(before: State, after: State, edit tx: Tx) {
  kept_order = tx.keeps_rule(
    "an amendment comes after its ballot's count, its closing day and its other amendments",
    rules.amendments_follow_on(before, after, tx.now),
  )
  proved require kept_order

  kept_settlement = tx.keeps_rule(
    "an amendment moves credit just until a later ballot opens",
    rules.credits_settle_at_opening(before, after),
  )
  proved require kept_settlement
}

fn rules_for_reminders(before: State, after: State, edit tx: Tx) {
  kept_reminding = tx.keeps_rule(
    "a ballot's reminders come due once, and no sooner than 24 hours before it closes",
    rules.reminders_come_due_once(before, after, tx.now),
  )
  proved require kept_reminding

  kept_reminders = tx.keeps_rule(
    "a reminder isn't sent over an earlier one, or once its ballot has ended",
    rules.reminders_are_in_time(before, after, tx.now),
  )
  proved require kept_reminders
}
