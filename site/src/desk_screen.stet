// The greenkeeper's desk: the ballot that's open, and his drafts.
import calls
import icons { Icon }
import locale
import router
import widgets/dialog
import ../../share/terms { Terms, UtcOffset }
import ../../src/ballots { PostedBallot }
import ../../src/club
import ../../src/drafts { BallotKind, DraftBallot }
import ./layout { Shell }
import ./terms_summary { DatesOnOffer, TermsSummary }
import ./words

view Desk() at "/desk" in Shell {
  live saved_drafts = await Server.drafts.list()
  live posted = await Server.ballots.list()
  live about = await Server.club.about()
  live kind: BallotKind = if @about.is_sample { :practice } else { :real }
  live open_ballot = @posted.first_where(ballot => ballot.stage is :open)

  <title>"Greenkeeper's desk"</title>
  <header>
    <hgroup>
      <h1>"Greenkeeper's desk"</h1>
      <p>"Post the dates that the crew can manage. The ballot counts itself at closing."</p>
    </hgroup>
    <a class="button primary" href="/desk/new">"Draft a ballot"</a>
  </header>
  if @open_ballot is some(ballot) { <OpenBallotCard ballot={ballot} key={ballot.number}/> }
  for draft in @saved_drafts {
    <DraftCard draft={draft} kind={@kind} must_wait={@open_ballot is not none}/>
  }
  if @saved_drafts.is_empty() and @open_ballot is none {
    <div class="empty">
      <Icon name={icons.shovel}/>
      <p>"Nothing is planned. Members won't see a draft until you open it for voting."</p>
    </div>
  }
}

view TermsCard(label: Str, terms: Terms, children: view()) {
  <article class="card with-panel">
    <div class="stack">
      <hgroup><p class="eyebrow">{label}</p><h2>{terms.title}</h2></hgroup>
      <TermsSummary terms={terms}/>
      children()
    </div>
    <DatesOnOffer terms={terms}/>
  </article>
}

table consequence(kind: BallotKind) -> Str {
  :real     => "This is a real ballot, and the whole club will be mailed."
  :practice => "This is only practice, and nobody will be mailed."
}

view DraftCard(draft: DraftBallot, kind: BallotKind, must_wait: Bool) {
  live decision = calls.deciding_on(draft)
  live title = draft.terms.title

  fn open_voting() {
    // The sample may be loaded or cleared while the question is on the screen.
    (closes_at, confirmed) = (draft.terms.closes_at, kind)
    detail = "{consequence(confirmed)} It will close on {words.moment(closes_at)}. Nothing in it can be changed once it's open."
    if not await dialog.confirm("Open “{@title}”?", detail: detail, accept: "Open voting") {
      return
    }

    utc_offset = UtcOffset.of(locale.utc_offset(closes_at) else 0s) else 0s
    _ = await Server.drafts.open_voting(@decision.seen, utc_offset, confirmed)
    router.push("/")
  }

  fn discard() {
    if await dialog.confirm("Discard “{@title}”?", accept: "Discard", is_destructive: true) {
      await Server.drafts.discard(@decision.seen)
    }
  }

  <TermsCard label="Draft" terms={draft.terms}>
    <div class="row">
      <button
        aria-label="Open voting on {@title}"
        disabled={must_wait}
        on.click={await open_voting()}
      >
        "Open voting…"
      </button>
      <a class="button ghost" aria-label="Edit {@title}" href="/desk/drafts/{draft.id}">"Edit"</a>
      <button class="ghost" aria-label="Discard {@title}" on.click={await discard()}>
        "Discard…"
      </button>
    </div>
    if must_wait {
      <small class="muted">"This can open once the current ballot is over."</small>
    }
  </TermsCard>
}

view OpenBallotCard(ballot: PostedBallot) {
  var is_withdrawing = false

  <TermsCard label="Ballot No. {ballot.number} · Voting is open" terms={ballot.terms}>
    <div class="row"><button on.click={@is_withdrawing = true}>"Withdraw…"</button></div>
    <small class="muted">"The papers are sealed. You'll see the totals when the members do."</small>
  </TermsCard>
  if @is_withdrawing {
    <dialog.Dialog aria-label="Withdrawal" on.close={@is_withdrawing = false}>
      <form on.submit={await Server.ballots.withdraw(ballot.number, form)}>
        <h2>"Withdraw “{ballot.terms.title}”?"</h2>
        <p>
          "Its papers will never be counted, and it can't be reopened. Members keep the points that they carried into it."
        </p>
        <label>
          "Reason, for the members to read" <textarea name="reason" required></textarea>
        </label>
        <footer>
          <button type="button" on.click={@is_withdrawing = false}>"Keep it open"</button>
          <button class="danger">"Withdraw the ballot"</button>
        </footer>
      </form>
    </dialog.Dialog>
  }
}
