// The announcements that are waiting for the relay. Each member's withdrawals go before their other
// letters.
import error
import json { Json }
import server/jobs
import server/rules
import server/saved_state { Tx }
import ./bulletins { Bulletin, Occasion, occasion_of }
import ./state { database, State }

// A letter is written as it's sent, so this saves only enough to tell whether the ballot has moved
// on since. It can't hold the Occasion itself, as the letters that are already waiting don't say
// whether they're a withdrawal or a result. Only `Letter.new` goes from the one to the other.
pub type Letter {
  pub readonly number: Int,
  pub readonly member_id: Text,
  is_opening: Bool,
  amendments: Int = 0,
}

pub Letter is Json { is_saved = true }

fn Letter.new(number: Int, member_id: Str, occasion: Occasion, amendments: Int) -> Letter {
  Letter { number, member_id, is_opening: occasion is :opening, amendments }
}

// `news` is what there is to announce now. If it's something else, it has a letter of its own.
pub fn Letter.is_overtaken_by(self, news: Bulletin) -> Bool {
  self != Letter(@number, @member_id, news.occasion, news.amendments)
}

data Letters {}

Letters is jobs.Queue {
  name = "announcements"
  Value = Letter
}

// Each job in a queue has an owner. A mailing has this one, unless it's a withdrawal.
pub const everyone = "everyone"

pub fn add(edit tx: Tx, number: Int, member_id: Str, occasion: Occasion, amendments: Int) {
  file(edit tx, Letter(number, member_id, occasion, amendments), occasion)
}

// A withdrawal is filed under its member, so that their other letters can wait for it.
fn file(edit tx: Tx, letter: Letter, occasion: Occasion) {
  owner: Text = if occasion is :withdrawal { letter.member_id } else { everyone }
  Letters {}.add(edit tx, owner, letter)
}

// Calls `send` with each letter until it returns, or has failed for three days.
pub fn run(send: concurrent fn(jobs.Job<Letter>) fails error.Error) {
  Letters {}.run_calls(database, :one_peer, send)
}

// Call this before sending anything else about a ballot, or the member might take a late withdrawal
// to be about that one. It fails as the relay would, so the wait counts toward giving up.
pub fn check_withdrawals_have_gone(member_id: Str) {
  // This edits nothing. It's a change because only a Tx can count one owner's jobs, where
  // `database.jobs()` counts the whole queue.
  is_waiting =
    database.change(rules.no_caller(), (_, tx) => Letters {}.count_for(tx, member_id) > 0)
  if is_waiting {
    fail error.other("a withdrawal has to reach this member first")
  }
}

// An earlier release filed even withdrawals under this owner, and some may still be waiting.
const earlier_owner = "club"

pub fn refile_earlier_letters(edit db: State, edit tx: Tx) {
  while Letters {}.first_for(tx, earlier_owner) is some(job) {
    Letters {}.cancel(edit tx, job)
    file(edit tx, job.value, occasion_of(db, job.value.number))
  }
}
