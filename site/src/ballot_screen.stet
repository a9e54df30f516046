// A ballot, at whatever stage it has reached. The first screen has the club's latest.
import icons { Icon }
import locale
import widgets/relative_time { RelativeTime }
import ../../share/terms { Terms }
import ../../src/account
import ../../src/ballots { Notice, PostedBallot }
import ../../src/voting { OwnPaper }
import ./calendar { Calendar }
import ./layout { Shell }
import ./notice { ResultNotice, standing_plan }
import ./own_result { OwnResult }
import ./paper_form { PaperForm }
import ./sample_controls { LoadSampleButton }
import ./terms_summary { DatesOnOffer, TermsSummary }
import ./words

view Home() at "/" in Shell {
  live latest = await Server.voting.latest()
  live me = await Server.account.me()

  if @latest is some(shown) {
    <BallotView ballot={shown.ballot} own={shown.own} key={shown.ballot.number}/>
  } else {
    <div class="empty">
      <Icon name={icons.land_plot}/>
      <h1>"No ballot has been posted yet"</h1>
      <p>"When the greens are next due for aerating, the dates on offer will be here."</p>
      <div class="row">
        if @me.actions.has(:run_ballots) {
          <a class="button primary" href="/desk/new">"Draft a ballot"</a>
        }
        if @me.actions.has(:run_club) { <LoadSampleButton/> }
      </div>
    </div>
  }
}

view NumberedBallot(number: Int) at "/ballots/{number}" in Shell {
  live shown = await Server.voting.numbered(number)

  <BallotView ballot={@shown.ballot} own={@shown.own}/>
}

view BallotView(ballot: PostedBallot, own: OwnPaper?) {
  <title>{ballot.terms.title}</title>
  match ballot.stage {
    :open => <OpenBallot ballot={ballot} own={own}/>
    :counted(notice) => <CountedBallot ballot={ballot} notice={notice} own={own}/>
    :withdrawn(reason) => <WithdrawnBallot ballot={ballot} reason={reason}/>
  }
}

view OpenBallot(ballot: PostedBallot, own: OwnPaper?) {
  var shows_terms = false

  <hgroup>
    <p class="eyebrow">
      "Ballot No. {ballot.number} · Closes " <TimeLeft until={ballot.terms.closes_at}/>
    </p>
    <h1>{ballot.terms.title}</h1>
  </hgroup>

  // A phone folds these away, so that the calendar begins on the first screen.
  <button
    class="link terms-toggle"
    aria-expanded={@shows_terms}
    on.click={@shows_terms = not @shows_terms}
  >
    if ballot.terms.note.is_blank() { "The terms" } else { "The greenkeeper's note, and the terms" }
    <Icon name={if @shows_terms { icons.chevron_up } else { icons.chevron_down }}/>
  </button>
  <div class="stack" class.folded={not @shows_terms}><TermsSummary terms={ballot.terms}/></div>
  if own is some(paper) {
    <section><PaperForm number={ballot.number} terms={ballot.terms} own={paper}/></section>
  } else {
    <Overview terms={ballot.terms}/>
  }
}

// RelativeTime would call 13 days "1 week".
view TimeLeft(until: Moment) {
  var now = Clock.now()
  live days = (until - @now).ms() / 24h.ms()

  task keep_time {
    loop {
      await sleep(1m)
      @now = Clock.now()
    }
  }

  if @days >= 2 {
    <time datetime="{until}" title={locale.date_time(until)}>"in {words.days(@days)}"</time>
  } else {
    <RelativeTime at={until}/>
  }
}

view CountedBallot(ballot: PostedBallot, notice: Notice, own: OwnPaper?) {
  live me = Server.account.me()

  <div class="with-panel">
    <ResultNotice number={ballot.number} terms={ballot.terms} notice={notice}/>
    <div class="stack screen-only beside-notice">
      if own is some(mine) {
        <OwnResult
          paper={mine.paper}
          credit={mine.credit}
          plan={standing_plan(ballot.terms, notice)}
          is_credit_older={notice.amendments.last()?.moves_credit == false}
        />
      }
      <button on.click={Window.print()}><Icon name={icons.printer}/>"Print the notice"</button>
      if @me is some(reader) and reader.actions.has(:run_ballots) {
        <a class="button" href="/ballots/{ballot.number}/amend">
          <Icon name={icons.cloud_rain}/>"Amend the notice"
        </a>
      }
    </div>
  </div>
}

view WithdrawnBallot(ballot: PostedBallot, reason: Str) {
  <hgroup>
    <p class="eyebrow">"Ballot No. {ballot.number} · Withdrawn"</p>
    <h1>{ballot.terms.title}</h1>
  </hgroup>
  <div class="alert warning">
    <div>
      <p><b>"This ballot was withdrawn: "</b> {reason}</p>
      <p>"No papers were counted. Any points that were carried into it are kept for the next."</p>
    </div>
  </div>
  <Overview terms={ballot.terms}/>
}

view Overview(terms: Terms) {
  <section class="with-panel">
    <Calendar periods={terms.periods()}/>
    <div class="card stack"><h2>"The dates on offer"</h2><DatesOnOffer terms={terms}/></div>
  </section>
}
