// What announcements and reminders share: who gets one, and how it's written and handed to the
// relay.
import error
import smtp
import server/jobs
import server/mail
import server/members { Member }
import server/saved_state { Tx }
import ./bulletins { Bulletin }
import ./mail_settings
import ./outbox
import ./roles { Action }
import ./state { database, State }

// Each goes to those who may do this.
pub table Mailing | for_those_who: Action {
  announcement    | :read
  reminder        | :vote
}

fn Mailing.goes_to(self, member: Member) -> Bool {
  claim if self is :reminder { result == has_a_vote(member) }

  roles.may(roles.with_rank(member.role), @for_those_who) and not member.disabled
}

spec fn has_a_vote(member: Member) -> Bool {
  (roles.with_rank(member.role) is :member | :secretary) and not member.disabled
}

pub fn recipients(tx: Tx, mailing: Mailing) -> List<Member> {
  tx.members.list().items.filter(member => mailing.goes_to(member))
}

// A letter about ballot `number`, ready to go.
pub data Envelope { to: Member, number: Int, news: Bulletin }

// Returns none if the letter is no longer wanted. It may have waited days for the relay, which may
// then be slow to take it, so ask before each try, and again in `hand_over`'s `confirm`.
pub fn prepare(mailing: Mailing, number: Int, member_id: Str) -> Envelope? {
  claim if result is some(ready) {
    current_bulletin(mailing, number, _) returned some(_)
      and if mailing is :reminder { has_a_vote(ready.to) }
  }

  member = try database.members().get(member_id)
  if not mailing.goes_to(member) { return none }
  Envelope { to: member, number, news: try current_bulletin(mailing, number, Clock.now()) }
}

pub fn current_bulletin(mailing: Mailing, number: Int, now: Moment) -> Bulletin? {
  // The mail jobs' claims let this function read the State, so it mustn't add anything.
  claim any saved_state.Database<State>.state(_) returned db {
    result == match mailing {
      :announcement => bulletins.announcement(db, number, now)
      :reminder => bulletins.reminder(db, number, now)
    }
  }

  match mailing {
    :announcement => bulletins.announcement(database.state(), number, now)
    :reminder => bulletins.reminder(database.state(), number, now)
  }
}

// Fails while the member has a withdrawal waiting, unless this is one. The relay only gets the
// letter's last line if `confirm` then returns true.
pub fn hand_over(
  envelope: Envelope,
  idempotency_key: Str,
  confirm: fn() -> Bool fails error.Error,
) -> error.Verdict<Text> {
  if envelope.news.occasion is not :withdrawal {
    outbox.check_withdrawals_have_gone(envelope.to.id)
  }

  mailer = mail_settings.mailer()
  mail.try_send_smtp_if(
    mailer.relay,
    idempotency_key,
    write(envelope, mailer.sender),
    confirm: confirm,
  )
}

fn write(envelope: Envelope, sender: smtp.Address) -> smtp.Mail {
  Envelope { to, number, news } = envelope
  address =
    smtp.Address.parse_international(to.name) else fail jobs.give_up(error.other("bad address"))
  link: Href = "{mail_settings.site_url()}/ballots/{number}"
  smtp.Mail {
    sender: smtp.Mailbox { name: "", address: sender },
    to: [smtp.Mailbox { name: "", address }],
    subject: "Greens aeration: {news.heading}",
    text: "{news.title}\n\n{news.text}\n\n{link}\n\n{news.club_name}\n",
  }
}
