// The first screen, which has the club's latest ballot.
import ../../src/ballots
import ./layout { Shell }

view Home() at "/" in Shell {
  live posted = await Server.ballots.list()

  if @posted.first() is some(ballot) {
    <h1>{ballot.terms.title}</h1>
  } else {
    <div class="empty"><h1>"No ballot has been posted yet"</h1></div>
  }
}
