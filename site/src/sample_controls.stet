// Loading the sample club, hurrying its ballot along, and clearing it.
import widgets/dialog
import ../../src/account { Me }
import ../../src/ballots
import ../../src/club

pub view LoadSampleButton() {
  <button on.click={await Server.club.load_sample()}>"Load the sample club"</button>
}

// This is on every screen, so that nobody takes a practice ballot for a real one.
pub view SampleBanner(me: Me) {
  fn clear() {
    detail =
      "Every ballot, paper, amendment and credit will be erased. Accounts and drafts will stay."
    if await dialog.confirm(
      "Clear the sample?",
      detail: detail,
      accept: "Clear it",
      is_destructive: true,
    ) {
      await Server.club.clear_sample()
    }
  }

  <aside class="sample-banner row">
    <p><b>"This is the sample club."</b> " Until it's cleared, every ballot is only practice."</p>
    <div class="row end screen-only">
      if me.actions.has(:run_ballots) { <SkipToClosingButton/> }
      if me.actions.has(:run_club) {
        <button class="small" on.click={await clear()}>"Clear the sample…"</button>
      }
    </div>
  </aside>
}

view SkipToClosingButton() {
  live posted = Server.ballots.list()

  if @posted?.first() is some(ballot) and ballot.stage is :open {
    <button class="small" on.click={await Server.club.count_sample_now(ballot.number)}>
      "Skip to closing"
    </button>
  }
}
