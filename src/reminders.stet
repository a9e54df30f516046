// Mails a reminder 24 hours before a ballot closes. Those who have voted get it too, since the mail
// would otherwise show who they are, and how many.
import error
import json { Json }
import logging
import server/backend
import server/jobs
import server/mail
import server/rules
import server/saved_state { Tx }
import ./bulletins { is_in_time }
import ./delivery
import ./outbox
import ./state { Ballot, database, State }

data Reminder { number: Int, member_id: Text }

Reminder is Json { is_saved = true }

data Reminders {}

Reminders is jobs.Queue {
  name = "reminders"
  Value = Reminder
}

// ## Who is reminded, and when

pub fn add_schedule(edit router: backend.Router) {
  router.background(() => {
    jobs.when_due(database, db => db.ballots.times(it => it.reminds), remind_if_due)
  })
}

fn remind_if_due(edit db: State, edit tx: Tx, number: Int) {
  claim never uses jobs.Queue.add except [queue_reminders]

  // The rules would all hold if nobody were ever reminded. This says exactly when they are, and
  // that has nothing to do with the papers.
  claim if (old db).ballots.row(number) is some(was) {
    left = was.terms.closes_at - (old tx).now
    is_due = was.stage is :open and not was.is_reminded and left <= 24h
    db.ballots.row(number) == Ballot { ..was, is_reminded: was.is_reminded or is_due }
      and if is_due and left > 0s and not (old db).is_sample {
        queue_reminders.calls.size == 1 and queue_reminders(_, number) called
      } else {
        queue_reminders never called
      }
  }

  claim leaves_the_voting_alone(old db, db)

  ballot = db.ballots.get(number) else panic("a ballot that's due is there")
  due_at = ballot.reminder_time() else return
  if tx.now < due_at { return }

  db.ballots.put(number, Ballot { ..ballot, is_reminded: true })
  if db.is_taking_real_votes(number, tx.now) { queue_reminders(edit tx, number) }
}

// No paper, allowance or closing time has changed.
spec fn leaves_the_voting_alone(before: State, after: State) -> Bool {
  identical(after.papers, before.papers)
    and identical(after.amendments, before.amendments)
    and every number: Int {
      (was, changed) = (before.ballots.row(number), after.ballots.row(number))
      changed?.terms == was?.terms and changed?.stage == was?.stage
    }
}

// This isn't given the State, so that the papers can't decide who is mailed.
fn queue_reminders(edit tx: Tx, number: Int) {
  for member in delivery.recipients(tx, :reminder) {
    Reminders {}.add(edit tx, outbox.everyone, Reminder { number, member_id: member.id })
  }
}

// ## Sending

pub fn add_job(edit router: backend.Router) {
  // This job can only reach the roll, its own marks, and a Bulletin, which secrecy.stet proves not
  // to depend on the papers.
  claim never uses saved_state.Store except [
    delivery.current_bulletin,
    was_sent,
    save_mark,
    remove_mark,
    outbox.check_withdrawals_have_gone,
    saved_state.Database.members,
    jobs.Queue.run_calls,
  ]

  // A reminder is only of use until closing, so it's tried every minute. `send` drops it after
  // that.
  router.background(() => {
    options = jobs.Options { waits: jobs.doubling(1s, 1m), give_up: :not_ever }
    Reminders {}.run_calls(database, :one_peer, send, options: options)
  })
}

// A queue tries a job again if it hears no answer, though the relay may have the letter. Unlike an
// announcement, a reminder mustn't come twice. So it's marked as sent just before its last line
// goes, and one that's marked never goes again.
fn send(job: jobs.Job<Reminder>) fails error.Error {
  claim never uses Net.connect except [mail.try_send_smtp_if]

  claim before mail.try_send_smtp_if(_, _, _) {
    any delivery.prepare(_, _, _) returned some(ready) {
      outbox.check_withdrawals_have_gone(ready.to.id) returned _
    }
  }

  // A mark is only taken back by the try that made it, and never if the relay may have the letter.
  claim before remove_mark(unsent) {
    save_mark(unsent) returned true
      and last mail.try_send_smtp_if(_, _, _) returned answer
      and not (answer is :done(_) | :outcome_unknown(_))
  }

  reminder = job.value
  Reminder { number, member_id } = reminder
  envelope = delivery.prepare(:reminder, number, member_id) else return
  if was_sent(reminder) {
    logging.warn("a reminder to {member_id} may have been lost, and won't be sent again")
    return
  }

  var is_marked = false
  verdict = delivery.hand_over(envelope, job.idempotency_key, () => {
    claim if succeeds and result {
      save_mark(reminder) returned true
        and last delivery.prepare(:reminder, number, member_id) returned some(_)
    }

    is_marked = save_mark(reminder)

    // The relay or the disk may have been slow.
    is_marked and delivery.prepare(:reminder, number, member_id) is not none
  })

  // With one recipient, each of these means that the relay hasn't taken the letter.
  if is_marked and (verdict is :retry(_) | :busy(_) | :give_up(_, _)) { remove_mark(reminder) }
  jobs.require_sent(verdict)
}

fn was_sent(reminder: Reminder) -> Bool {
  claim any saved_state.Database<State>.state(_) returned db {
    result == (db.sent_reminders.row((reminder.number, reminder.member_id)) is not none)
  }

  database.state().sent_reminders.has((reminder.number, reminder.member_id))
}

fn save_mark(reminder: Reminder) -> Bool {
  claim if succeeds {
    any mark_as_sent(_, marked, _) returned is_new { marked == reminder and result == is_new }
  }

  database.change(rules.no_caller(), (db, tx) => mark_as_sent(edit db, reminder, tx.now))
}

// Returns false if the reminder mustn't go.
fn mark_as_sent(edit db: State, reminder: Reminder, now: Moment) -> Bool {
  spec slot = (reminder.number, reminder.member_id)
  claim result
    == ((old db).sent_reminders.row(slot) is none and is_in_time(old db, reminder.number, now))
  claim if result { db.sent_reminders.row(slot) == now }
  claim identical(db, State { ..old db, sent_reminders: db.sent_reminders })
  claim every other: (Int, Text) {
    (result and other == slot) or db.sent_reminders.row(other) == (old db).sent_reminders.row(other)
  }

  key = (reminder.number, reminder.member_id)
  if db.sent_reminders.has(key) or not db.is_taking_real_votes(reminder.number, now) {
    return false
  }

  db.sent_reminders.insert(key, now)
  true
}

fn remove_mark(reminder: Reminder) {
  database.change(rules.no_caller(), (db, _) => mark_as_unsent(edit db, reminder))
}

fn mark_as_unsent(edit db: State, reminder: Reminder) {
  claim identical(db, State { ..old db, sent_reminders: db.sent_reminders })
  claim db.sent_reminders.differs_only_at(
    old db.sent_reminders,
    (reminder.number, reminder.member_id),
  )

  db.sent_reminders.remove((reminder.number, reminder.member_id))
}
