// Choosing a password by a mailed link, for someone who has forgotten theirs or has been invited.
import server/backend { Password, Session, Tx }
import server/backend_password_reset
import server/password_reset
import server/rules
import ./account_mail
import ./state { database, State }

const time_between_links = 10m

// This succeeds whether or not the address has an account, so it can't be used to look for members.
export mutation send_link(edit session: Session, email: Text) by anyone {
  account_mail.check_can_send()

  // The library would give an invitee a link that ends with their first, or none. It's still asked,
  // for nobody, so that its limit on requests treats every address alike.
  is_invited = database.members().by_name(email)?.invited == true
  address = if is_invited { "" } else { email }
  backend_password_reset.request(session, address, database, min_interval: time_between_links)
  if is_invited {
    database.change(rules.no_caller(), (db, tx) => renew_invitation(edit db, edit tx, email))
  }
}

// Mails a link that lasts a week, and ends the one before.
fn renew_invitation(edit db: State, edit tx: Tx, email: Str) {
  member = tx.members.by_name(email) else return
  if not member.invited or member.disabled { return }
  if db.invitations.get(member.id) is some(sent_at) and tx.now - sent_at < time_between_links {
    return
  }

  password_reset.queue_code(edit tx, member.id, database)
  db.invitations.put(member.id, tx.now)
}

// A link works once. This signs the member out everywhere, and doesn't sign them in.
export mutation set_password(edit session: Session, code: Text, password: Password) by anyone {
  backend_password_reset.finish(session, code, password, database, (draft, member) => {
    draft.state.invitations.remove(member.id)
  })
}
