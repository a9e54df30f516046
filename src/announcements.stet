// Mails the club when a ballot opens, is counted, is withdrawn or is amended. No letter depends on
// the papers, beyond naming the winner.
import error
import server/backend
import server/jobs
import server/mail
import server/saved_state { Tx }
import ./bulletins { Occasion, occasion_of }
import ./delivery { Envelope }
import ./outbox { Letter }
import ./state { State }

// Call this in the change that moves the ballot to a new stage, or amends it.
pub fn announce(db: State, edit tx: Tx, number: Int) {
  claim never uses jobs.Queue.add except [queue_letters]

  if db.is_sample { return }

  queue_letters(edit tx, number, occasion_of(db, number), db.amendments.count_under(number))
}

// Each caller of `announce` claims this, so that the papers can't decide whether mail goes out.
pub spec fn was_announced(db: State, number: Int, occasion: Occasion) -> Bool {
  if db.is_sample {
    queue_letters never called
  } else {
    queue_letters.calls.size == 1
      and queue_letters(_, number, occasion, db.amendments.count_under(number)) called
  }
}

// This isn't given the State, so that the papers can't decide who is mailed.
fn queue_letters(edit tx: Tx, number: Int, occasion: Occasion, amendments: Int) {
  for member in delivery.recipients(tx, :announcement) {
    outbox.add(edit tx, number, member.id, occasion, amendments)
  }
}

pub fn add_job(edit router: backend.Router) {
  // A letter is written as it's sent, maybe days into the voting. So this job can only read the
  // roll and a Bulletin, which secrecy.stet proves to tell just the winner.
  claim never uses saved_state.Store except [
    delivery.current_bulletin,
    outbox.check_withdrawals_have_gone,
    saved_state.Database.members,
    jobs.Queue.run_calls,
  ]

  router.background(() => outbox.run(send))
}

// If the relay's answer is lost, the letter goes again, since two are better than none.
fn send(job: jobs.Job<Letter>) fails error.Error {
  claim never uses Net.connect except [mail.try_send_smtp_if]
  claim before mail.try_send_smtp_if(_, _, _) {
    any unless_overtaken(_) returned some(ready) {
      ready.news.occasion is :withdrawal
        or outbox.check_withdrawals_have_gone(ready.to.id) returned _
    }
  }

  envelope = unless_overtaken(job.value) else return
  verdict =
    delivery.hand_over(envelope, job.idempotency_key, () => unless_overtaken(job.value) is not none)
  jobs.require_sent(verdict)
}

fn unless_overtaken(letter: Letter) -> Envelope? {
  envelope = try delivery.prepare(:announcement, letter.number, letter.member_id)
  if letter.is_overtaken_by(envelope.news) { return none }
  envelope
}
