// Choosing a password by a mailed link, for someone who has forgotten theirs or has been invited.
import server/backend { Password, Session }
import server/backend_password_reset
import server/rules
import ./account_mail
import ./invitations { time_between_links }
import ./state { database }

// This succeeds whether or not the address has an account, so it can't be used to look for members.
export mutation send_link(edit session: Session, email: Text) by anyone {
  account_mail.check_can_send()

  // The library would give an invitee a link that ends with their first, or none. It's still asked,
  // for nobody, so that its limit on requests treats every address alike.
  is_invited = database.members().by_name(email)?.invited == true
  address = if is_invited { "" } else { email }
  backend_password_reset.request(session, address, database, min_interval: time_between_links)
  if is_invited {
    database.change(rules.no_caller(), (db, tx) => invitations.renew(edit db, edit tx, email))
  }
}

// A link works once. This signs the member out everywhere, and doesn't sign them in.
export mutation set_password(edit session: Session, code: Text, password: Password) by anyone {
  backend_password_reset.finish(session, code, password, database, (draft, member) => {
    invitations.forget_link(edit draft.state, member.id)
  })
}
