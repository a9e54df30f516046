// The links with which invitees choose a password. Stet's accounts hold the invitations themselves.
// We add when each link was sent, so that a stranger who asks for more can't fill an inbox.
import server/backend { Staff, Tx }
import server/members { Member }
import server/password_reset
import ./state { database, State }

pub const time_between_links = 10m

// Adds them to the roll if they're new, and mails a link that lasts a week and ends any before it.
pub fn send(edit db: State, edit tx: Tx, staff: Staff, email: Str) -> Member {
  member = password_reset.invite(edit tx, email, members.as_staff(staff), database)
  db.link_sent_at.put(member.id, tx.now)
  member
}

// Mails another such link, unless it's too soon or the address isn't an invitee's.
pub fn renew(edit db: State, edit tx: Tx, email: Str) {
  member = tx.members.by_name(email) else return
  if not member.invited or member.disabled { return }
  if db.link_sent_at.get(member.id) is some(sent_at) and tx.now - sent_at < time_between_links {
    return
  }

  password_reset.queue_code(edit tx, member.id, database)
  db.link_sent_at.put(member.id, tx.now)
}

// Call this when someone's link has been used or ended, so that it can't hold up a new one.
pub fn forget_link(edit db: State, member_id: Str) { db.link_sent_at.remove(member_id) }
