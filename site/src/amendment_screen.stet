// Amending a notice, when the work has moved or is off.
import calls
import editing { Draft }
import router
import ../../share/plan { Plan }
import ../../src/amendments { Proposal, Standing }
import ./calendar { RecoveryCalendar }
import ./layout { Field, Shell }
import ./notice { AmendmentText }
import ./words

view AmendmentScreen(number: Int) at "/ballots/{number}/amend" in Shell {
  live standing = await Server.amendments.standing(number)
  live decision = calls.deciding_on(@standing)
  var draft = Draft<Proposal>.blank().preset((edit new) => new.plan.set(@standing.plan))

  <title>"Amend the notice"</title>
  <hgroup>
    <p class="eyebrow">"Ballot No. {number} · {@standing.title}"</p>
    <h1>"Amend the notice"</h1>
  </hgroup>
  <form
    class="amendment"
    edits={edit @draft}
    key={number}
    on.submit={
      await Server.amendments.post(@decision.seen, form)
      form.reset()
      router.push("/ballots/{number}")
    }
  >
    <div class="card stack">
      <PlanFields plan={edit @draft.plan} standing={@standing}/>
      <div>
        <label>
          "Reason, for the members to read"
          <textarea value={edit @draft.reason} required></textarea>
        </label>
      </div>
    </div>
    <div class="stack">
      <h2>"The new recovery period"</h2>
      <Preview plan={@draft.plan.value()}/>
      <WhatStands standing={@standing}/>
      <p class="alert">
        {forecast(@standing.moves_credit, @draft.plan.value() is some(:called_off))}
      </p>
      <div class="row">
        <button class="primary">"Post the amendment"</button>
        <button type="button" class="ghost" on.click={router.push("/ballots/{number}")}>
          "Cancel"
        </button>
      </div>
      <small class="muted">"The whole club will see it, and it can't be edited or removed."</small>
    </div>
  </form>
}

view PlanFields(edit plan: Draft<Plan>, standing: Standing) {
  <fieldset>
    <legend>"The work"</legend>
    <label><input type="radio" value="aerate" checked={edit @plan}/> "Set its date"</label>
    <label><input type="radio" value="called_off" checked={edit @plan}/> "Call it off"</label>
  </fieldset>
  if @plan.aerate.is_on() {
    <div>
      <Field
        label="Start date"
        type="date"
        aria-describedby="start-rule"
        value={edit @plan.aerate.start}
        required
      />
      <small id="start-rule" class="muted">
        "Any day after {words.full_date(standing.closing_day)}, even one that's past."
      </small>
    </div>
    <Field
      label="Days to recover, counting the first"
      type="number"
      value={edit @plan.aerate.days}
      required
    />
  }
}

view Preview(plan: Plan?) {
  match plan {
    some(:aerate(period)) => {
      <RecoveryCalendar period={period}/>
      <p class="smooth">"Smooth again on {words.full_date(period.first_smooth_day())}."</p>
    }
    some(:called_off) => <p class="empty">"With the work called off, no day is bumpy."</p>
    none => <p class="empty">
      "Enter a start date and its days of recovery, and they'll be drawn here."
    </p>
  }
}

// This is beside the button, so that someone whose press is stopped sees what has changed.
view WhatStands(standing: Standing) {
  <div class="standing">
    <h2>"What stands now"</h2>
    if standing.latest is some(amendment) {
      <AmendmentText amendment={amendment}/>
    } else {
      <p>"{words.plan_in_full(standing.plan)}, as the ballot decided"</p>
    }
  </div>
}

table forecast(moves_credit: Bool, is_called_off: Bool) -> Str {
  false | _     => "No credits will move. They were settled when a later ballot opened."
  true  | false => "Credits will move. Each member's will become their points in the new period."
  true  | true  => "Credits will move. Work that's called off credits nothing."
}
