// Writing a draft, and editing one.
import editing { Draft }
import icons { Icon }
import router
import ../../share/period { Period }
import ../../share/terms { Terms, TieRule, least_voting_hours, max_starts }
import ../../src/drafts
import ./calendar { Calendar }
import ./layout { Field, Shell }
import ./words

view NewDraft() at "/desk/new" in Shell {
  var draft = Draft<Terms>.blank().preset((edit new) => {
    for _ in 0..2 { _ = new.starts.add() }
    new.recovery_days.set(10)
    new.tie_rule.set(:earliest)
  })

  <title>"Draft a ballot"</title>
  <h1>"Draft a ballot"</h1>
  <form
    class="editor"
    edits={edit @draft}
    key={1}
    on.submit={
      _ = await Server.drafts.add(form)
      form.reset()
      router.push("/desk")
    }
  >
    <TermsFields draft={edit @draft}/>
    <Preview draft={@draft}/>
  </form>
}

view EditDraft(id: Text) at "/desk/drafts/{id}" in Shell {
  live saved = await Server.drafts.one(id)
  var draft = Draft.of(@saved)

  <title>"Edit a draft"</title>
  <h1>"Edit a draft"</h1>
  <form
    class="editor"
    edits={edit @draft}
    key={id}
    on.submit={
      await Server.drafts.change(id, form)
      router.push("/desk")
    }
  >
    <TermsFields draft={edit @draft}/>
    <Preview draft={@draft}/>
  </form>
}

view TermsFields(edit draft: Draft<Terms>) {
  <div class="card stack">
    <Field label="Title" value={edit @draft.title} placeholder="Spring aeration" required/>
    <StartDateFields draft={edit @draft}/>
    <Field
      label="Days to recover, counting the first"
      type="number"
      value={edit @draft.recovery_days}
      required
    />
    <div>
      <Field
        label="Voting closes"
        type="datetime-local"
        aria-describedby="closing-rule"
        value={edit @draft.closes_at}
        required
      />
      <small id="closing-rule" class="muted">
        "This has to be at least {least_voting_hours} hours after you open voting."
      </small>
    </div>
    <label>
      "In a tie"
      <select value={edit @draft.tie_rule}>
        for rule in TieRule.all {
          <option value={rule.name}>{words.tie_rule(rule)}</option>
        }
      </select>
    </label>
    <label>"A note to members, if you like" <textarea value={edit @draft.note}></textarea></label>
    <div class="row">
      <button class="primary">"Save draft"</button>
      <button type="button" class="ghost" on.click={router.push("/desk")}>"Cancel"</button>
    </div>
  </div>
}

view StartDateFields(edit draft: Draft<Terms>) {
  <fieldset form-part={edit @draft.starts} tabindex="-1">
    <legend>"Start dates that the crew can manage"</legend>
    for i, _ in @draft.starts key i {
      <div class="start-date">
        <div>
          <input
            type="date"
            aria-label="Start date {i + 1}"
            value={edit @draft.starts[i]}
            required
          />
        </div>
        if @draft.starts.size > 2 {
          // The key makes this a new button when another date moves into the row, so that the page
          // drops the rest of a double click.
          <button
            key={@draft.starts.size}
            type="button"
            class="ghost icon"
            aria-label="Remove start date {i + 1}"
            on.click={_ = @draft.starts.remove(i)}
          >
            <Icon name={icons.x}/>
          </button>
        }
      </div>
    }
    if @draft.starts.size < max_starts {
      <button type="button" class="small" on.click={_ = @draft.starts.add()}>
        <Icon name={icons.plus}/>"Add a date"
      </button>
    }
  </fieldset>
}

view Preview(draft: Draft<Terms>) {
  live starts = draft.starts.filter_map(start => start.value()).sorted()

  <div class="stack">
    <h2>"The days at stake"</h2>
    if draft.recovery_days.value() is some(days) and not @starts.is_empty() {
      <Calendar periods={@starts.map(start => Period { start, days })}/>
    } else {
      <p class="empty">"Enter a start date, and its recovery period will be drawn here."</p>
    }
  </div>
}
