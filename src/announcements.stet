// Mails the club when a ballot opens, is counted, is withdrawn or is amended. No letter depends on
// the papers, beyond naming the winner.
import error
import smtp
import server/backend
import server/jobs
import server/mail
import server/members { Member }
import server/saved_state { Tx }
import ./bulletins { Bulletin, Occasion, occasion_of }
import ./mail_settings
import ./outbox { Letter }
import ./roles
import ./state { database, State }

// Call this in the change that moves the ballot to a new stage, or amends it.
pub fn announce(db: State, edit tx: Tx, number: Int) {
  claim never uses jobs.Queue.add except [queue_letters]

  if db.is_sample { return }

  queue_letters(edit tx, number, occasion_of(db, number), db.amendments.count_under(number))
}

// Each caller of `announce` claims this, so that the papers can't decide whether mail goes out.
pub spec fn was_announced(db: State, number: Int, occasion: Occasion) -> Bool {
  if db.is_sample {
    queue_letters never called
  } else {
    queue_letters.calls.size == 1
      and queue_letters(_, number, occasion, db.amendments.count_under(number)) called
  }
}

// This isn't given the State, so that the papers can't decide who is mailed.
fn queue_letters(edit tx: Tx, number: Int, occasion: Occasion, amendments: Int) {
  for member in tx.members.list().items.filter(is_on_the_mailing_list) {
    outbox.add(edit tx, number, member.id, occasion, amendments)
  }
}

fn is_on_the_mailing_list(member: Member) -> Bool {
  roles.may(roles.with_rank(member.role), :read) and not member.disabled
}

pub fn add_job(edit router: backend.Router) {
  // A letter is written as it's sent, maybe days into the voting. So this job can only read the
  // roll and a Bulletin, which secrecy.stet proves to tell just the winner.
  claim never uses saved_state.Store except [
    current_bulletin,
    outbox.check_withdrawals_have_gone,
    saved_state.Database.members,
    jobs.Queue.run_calls,
  ]

  router.background(() => outbox.run(send))
}

fn send(job: jobs.Job<Letter>) fails error.Error {
  claim never uses Net.connect except [mail.try_send_smtp_if]
  claim before mail.try_send_smtp_if(_, _, _) {
    any still_wanted(_) returned some((to, about)) {
      about.occasion is :withdrawal or outbox.check_withdrawals_have_gone(to.id) returned _
    }
  }

  (member, news) = still_wanted(job.value) else return
  if news.occasion is not :withdrawal { outbox.check_withdrawals_have_gone(member.id) }

  mailer = mail_settings.mailer()
  message = write_to(member, mailer.sender, job.value.number, news)
  verdict = mail.try_send_smtp_if(mailer.relay, job.idempotency_key, message, confirm: () => {
    still_wanted(job.value) is not none
  })

  jobs.require_sent(verdict)
}

// A letter may have waited days for the relay, which may then be slow to take it.
fn still_wanted(letter: Letter) -> (Member, Bulletin)? {
  member = try database.members().get(letter.member_id)
  news = try current_bulletin(letter.number, Clock.now())
  if not is_on_the_mailing_list(member) or letter.is_overtaken_by(news) { return none }
  (member, news)
}

pub fn write_to(member: Member, sender: smtp.Address, number: Int, news: Bulletin) -> smtp.Mail {
  address =
    smtp.Address.parse_international(member.name) else fail jobs.give_up(error.other("bad address"))
  link: Href = "{mail_settings.site_url()}/ballots/{number}"
  smtp.Mail {
    sender: smtp.Mailbox { name: "", address: sender },
    to: [smtp.Mailbox { name: "", address }],
    subject: "Greens aeration: {news.heading}",
    text: "{news.title}\n\n{news.text}\n\n{link}\n\n{news.club_name}\n",
  }
}

fn current_bulletin(number: Int, now: Moment) -> Bulletin? {
  // This function is let off the claim above, so it mustn't add anything.
  claim any saved_state.Database<State>.state(_) returned db {
    result == bulletins.announcement(db, number, now)
  }

  bulletins.announcement(database.state(), number, now)
}
