// announcements.tests has the scenes on the order of letters.
import ./helpers/fixtures { autumn, closing }
import ./state { Ballot }

test "of the letters that an earlier release left waiting, just the withdrawals hold up others" {
  var db = State {}, tx = saved_state.fake_tx("", closing(), 0)
  db.ballots.insert(1, Ballot { terms: autumn(), stage: :withdrawn("Frost") })
  db.ballots.insert(2, Ballot { terms: autumn(), stage: :open })
  for (number, member_id) in [(1, "ann"), (2, "ann"), (2, "bo")] {
    Letters {}.add(edit tx, "club", Letter { number, member_id, is_opening: number == 2 })
  }

  refile_earlier_letters(edit db, edit tx)
  expect ["club", "everyone", "ann", "bo"].map(owner => Letters {}.count_for(tx, owner))
    == [0, 2, 1, 0]
}
