// A member's own account of points, ballot by ballot.
import fields
import server/backend { User }
import server/private_rows { Reader }
import ../share/paper { base_allowance, spent }
import ./access
import ./allowance
import ./state { Ballot, State }

// `credited` is none unless the ballot has been counted.
pub data Entry {
  number: Int,
  title: Text,
  is_withdrawn: Bool,
  held: Int,
  placed: Int,
  credited: Int?,
}

pub Entry is fields.Fields

// `carried` is what they bring to the ballot that's open, or else to the next one.
pub data Statement { carried: Int, is_voting_open: Bool, entries: List<Entry> }

export query statement(user: User, db: State) -> Statement {
  access.permit(user, :vote)
  statement_of(db, access.ballots(db, user), access.own_reader(user))
}

fn statement_of(db: State, ballots: [(Int, Ballot)], reader: Reader) -> Statement {
  // A member is shown the allowance that their paper was held to.
  claim every entry in result.entries { entry.held == allowance.held_in(db, entry.number, reader) }

  // They're shown the credit that's really given.
  claim every entry in result.entries {
    if entry.credited is some(credit) { credit == allowance.credit_from(db, entry.number, reader) }
  }

  allowances = allowance.held_in_each(db, db.ballots.size(), reader)
  entries = ballots.map(((number, ballot)) => Entry {
    number,
    title: ballot.terms.title,
    is_withdrawn: ballot.stage is :withdrawn(_),
    held: allowances[number - 1],
    placed: spent(db.paper(number, reader)),
    credited: if ballot.stage is :counted(_) {
      allowance.credit_from(db, number, reader)
    } else {
      none
    },
  })

  Statement {
    carried: allowance.held_in(db, db.next_number(), reader) - base_allowance,
    is_voting_open: db.has_open_ballot(),
    entries,
  }
}
