// Mails the club when a ballot opens, is counted or is withdrawn. Everyone gets the same letter, so
// none says anything about a paper.
import error
import json { Json }
import smtp
import time { Date }
import zone
import server/backend
import server/jobs
import server/mail
import server/members { Member }
import server/saved_state { Tx }
import ./club
import ./mail_settings
import ./roles
import ./state { Ballot, database, State }

// `is_opening` tells the call to vote from the news of how the ballot ended.
data Letter { number: Int, member_id: Text, is_opening: Bool }

Letter is Json { is_saved = true }

data Letters {}

Letters is jobs.Queue {
  name = "announcements"
  Value = Letter
}

// Call this in the change that moves the ballot to a new stage.
pub fn announce(db: State, edit tx: Tx, number: Int) {
  if db.is_sample { return }

  is_opening = db.ballots.get(number)?.stage == :open
  for member in tx.members.list().items.filter(is_on_the_mailing_list) {
    Letters {}.add(edit tx, "club", Letter { number, member_id: member.id, is_opening })
  }
}

fn is_on_the_mailing_list(member: Member) -> Bool {
  roles.may(roles.with_rank(member.role), :read) and not member.disabled
}

pub fn add_job(edit router: backend.Router) {
  router.background(() => Letters {}.run_calls(database, :one_peer, send))
}

fn send(job: jobs.Job<Letter>) fails error.Error {
  Letter { number, member_id, is_opening } = job.value
  member = database.members().get(member_id) else return
  ballot = database.state().ballots.get(number) else return

  // A letter may have waited days for the relay.
  if not is_on_the_mailing_list(member) or is_opening != (ballot.stage is :open) { return }

  mailer = mail_settings.mailer()
  address =
    smtp.Address.parse_international(member.name) else fail jobs.give_up(error.other("bad address"))
  link: Href = "{mail_settings.site_url()}/ballots/{number}"
  (heading, news) = wording(ballot)
  message = smtp.Mail {
    sender: smtp.Mailbox { name: "", address: mailer.sender },
    to: [smtp.Mailbox { name: "", address }],
    subject: "Greens aeration: {heading}",
    text: "{ballot.terms.title}\n\n{news}\n\n{link}\n\n{club.name_of(database.state())}\n",
  }

  jobs.require_sent(mail.try_send_smtp(mailer.relay, job.idempotency_key, message))
}

fn wording(ballot: Ballot) -> (Text, Text) {
  closing = zone.format("%A %-d %B at %H:%M", ballot.terms.closes_at + ballot.utc_offset)
  match ballot.stage {
    :open => (
      "voting is open",
      "Put your points on the days that you most want smooth greens. Voting closes on {closing}.",
    )
    :counted(count) => (
      "the result",
      "By ballot of the members, the greens will be aerated on {in_full(count.winning_date())}.",
    )
    :withdrawn(reason) => ("ballot withdrawn", "This ballot has been withdrawn: {reason}")
  }
}

fn in_full(day: Date) -> Text { zone.format("%A %-d %B %Y", day.start_of_day()) }
