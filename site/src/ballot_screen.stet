// A ballot, at whatever stage it has reached. The first screen has the club's latest.
import icons { Icon }
import widgets/relative_time { RelativeTime }
import ../../src/ballots { PostedBallot }
import ./calendar { Calendar }
import ./layout { Shell }
import ./terms_summary { DatesOnOffer, TermsSummary }

view Home() at "/" in Shell {
  live posted = await Server.ballots.list()

  if @posted.first() is some(ballot) {
    <BallotView ballot={ballot} key={ballot.number}/>
  } else {
    <div class="empty">
      <Icon name={icons.land_plot}/>
      <h1>"No ballot has been posted yet"</h1>
      <p>"When the greens are next due for aerating, the dates on offer will be here."</p>
    </div>
  }
}

view BallotView(ballot: PostedBallot) {
  <title>{ballot.terms.title}</title>
  <hgroup>
    <p class="eyebrow">
      "Ballot No. {ballot.number} · "
      if ballot.stage is :open {
        "Closes " <RelativeTime at={ballot.terms.closes_at}/>
      } else {
        "Over"
      }
    </p>
    <h1>{ballot.terms.title}</h1>
  </hgroup>
  if ballot.stage is :withdrawn(reason) {
    <div class="alert warning">
      <p><b>"This ballot was withdrawn: "</b> {reason}</p>
      <p>
        "No papers were counted, and any points that you carried into it are kept for the next."
      </p>
    </div>
  }
  <TermsSummary terms={ballot.terms}/>
  <section class="with-panel">
    <Calendar periods={ballot.terms.periods()}/>
    <div class="card stack"><h2>"The dates on offer"</h2><DatesOnOffer terms={ballot.terms}/></div>
  </section>
}
