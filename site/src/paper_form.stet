// The member's ballot paper: a calendar to put points on, and a panel that adds them up.
import editing { Draft }
import icons { Icon }
import locale
import router
import time { Date }
import ../../share/paper { Mark, Paper, base_allowance, spent, spoiled }
import ../../share/period { days_at_risk }
import ../../share/terms { Terms }
import ../../src/voting { OwnPaper }
import ./calendar { Calendar }
import ./marking
import ./points_fields { PointsField, finish_typing, points_fields }
import ./terms_summary { DatesOnOffer }
import ./words

const points_per_press = 5

pub view PaperForm(number: Int, terms: Terms, own: OwnPaper) {
  var draft = Draft.of(own.paper)
  live paper: Paper = @draft.value() else own.paper
  live left = own.allowance - spent(@paper)
  live fields = points_fields(@paper)
  live is_saved = @paper == own.paper and not @fields.differ_from_paper

  task warn_of_unsaved_points {
    run while not @is_saved

    await router.ask_before_leaving("Your changes won't count unless you save them. Leave anyway?")
  }

  fn put(day: Date, points: Int) {
    @draft.set(marking.with_points(@paper, day, points, own.allowance))
  }

  // The clubhouse's computer is shared, so the page mustn't store what's typed here.
  <form
    class="with-panel"
    data-never-store=""
    edits={edit @draft}
    key={number}
    on.input={@fields.note_keystroke()}
    on.submit={await Server.voting.save(number, form)}
    on.keydown.enter={
      // Enter saves. The browser can't be left to, since at 0 the field's row goes first.
      if event.in_text_field {
        event.prevent_default()
        await finish_typing()
        form.submit()
      }
    }
  >
    <div class="stack">
      <hgroup class="question">
        <h2>"Which days do you most want smooth greens?"</h2>
        <p>"Press a day to put {points_per_press} points on it."</p>
        <p class="legend">
          "Each bar runs under the days that one start date would leave bumpy. Gray days are safe, whichever wins."
        </p>
      </hgroup>
      <BumpyPoints terms={terms} saved={own.paper}/>
      <RegularDays
        terms={terms}
        left={@left}
        on.spread={@draft.set(marking.spread_over(@paper, value, own.allowance))}
      />
      <Calendar periods={terms.periods()}>
        view day(date) {
          <DayButtons
            date={date}
            points={marking.points_on(@paper, date)}
            left={@left}
            on.put={put(date, value)}
          />
        }
        view bumpy_day(date) {
          <div class="closed-day">
            <DayFace date={date} points={marking.points_on(@paper, date)}/>
          </div>
        }
      </Calendar>
    </div>
    <div class="panel">
      <div class="card purse">
        <Purse left={@left} allowance={own.allowance}/>
        <button class="primary" form-part={edit @draft}>"Save my paper"</button>
        <SaveStatus is_saved={@is_saved} has_voted={not own.paper.is_empty()}/>
      </div>
      <OwnCosts terms={terms} paper={@paper}/>
      if not @paper.is_empty() {
        <MarkedDays paper={@paper} on.put={put(value.0, value.1)} on.clear={@draft.set([])}/>
      }
    </div>
  </form>
}

// An earlier release accepted such points. This goes by the saved paper, so that taking them off
// doesn't move Save from under a finger.
view BumpyPoints(terms: Terms, saved: Paper) {
  live marks = saved.filter(mark => terms.outlook(mark.day) is :bumpy)

  if not @marks.is_empty() {
    days = @marks.map(mark => words.short_date(mark.day)).join(", ")
    <p class="alert warning">
      "Your saved paper has {words.points(spent(@marks))} on {days}, which will be bumpy whichever date wins. It still counts as it is. To save it again, first take those points off under “Your days”."
    </p>
  }
}

view OwnCosts(terms: Terms, paper: Paper) {
  live costs = terms.periods().map(period => spoiled(paper, period))
  live favors_none = not paper.is_empty() and @costs.min() == @costs.max()

  <div class="card stack">
    <h3>"What each date would cost you"</h3>
    <DatesOnOffer terms={terms}>
      view extra(period) { <b class="own-cost number">"{spoiled(paper, period)}"</b> }
    </DatesOnOffer>
    <div class="one-of">
      <small class="warning" class.unseen={not @favors_none}>
        "Every date costs you the same, so this paper won't sway the result."
      </small>
      <small class="muted" class.unseen={@favors_none}>
        "Whatever the winning date costs you is added to your next allowance."
      </small>
    </div>
  </div>
}

view MarkedDays(paper: Paper, on.put: (Date, Int), on.clear) {
  <div class="card stack">
    <div class="row">
      <h3>"Your days"</h3>
      <button type="button" class="link end" on.click={on.clear()}>"Clear all"</button>
    </div>
    <ul class="marks">
      for mark in paper key mark.day.day_number() {
        <MarkRow mark={mark} on.put={on.put((mark.day, value))}/>
      }
    </ul>
  </div>
}

view DayButtons(date: Date, points: Int, left: Int, on.put: Int) {
  live name = words.long_date(date)

  <button
    type="button"
    class="plain add"
    class.marked={points > 0}
    aria-label="Add points to {@name}"
    aria-description="It has {words.points(points)}"
    disabled={left == 0}
    on.click={on.put(points + points_per_press)}
  >
    <DayFace date={date} points={points}/>
  </button>
  if points > 0 {
    <button
      type="button"
      class="plain take"
      aria-label="Take points from {@name}"
      on.click={on.put(points - points_per_press)}
    >
      <Icon name={icons.minus}/>
    </button>
  }
}

view DayFace(date: Date, points: Int) {
  <span class="date">{words.day_and_month(date)}</span>
  if points > 0 { <span class="points">"{points}"</span> }
}

// A shortcut for those who play on the same days each week.
view RegularDays(terms: Terms, left: Int, on.spread: List<Date>) {
  var chosen = List<Int>()
  live at_risk = days_at_risk(terms.periods())

  fn toggle(weekday: Int) {
    if @chosen.has(weekday) {
      @chosen.retain(other => other != weekday)
    } else {
      @chosen.push(weekday)
    }
  }

  // The days go in date order, whichever weekday was chosen first.
  fn spread() {
    on.spread(@at_risk.filter(day => @chosen.has(day.weekday())))
    @chosen.clear()
  }

  <div class="row regulars">
    <span class="muted">"Or spread what's left over every"</span>
    <div class="row weekdays">
      for weekday in 1..=7 {
        <button
          type="button"
          class="small"
          aria-label="Every {locale.weekday_name(weekday)}"
          aria-pressed={@chosen.has(weekday)}
          disabled={left == 0 or not @at_risk.any(day => day.weekday() == weekday)}
          on.click={toggle(weekday)}
        >
          {locale.weekday_name(weekday, short: true)}
        </button>
      }
    </div>
    <button
      type="button"
      class="small"
      disabled={left == 0 or @chosen.is_empty()}
      on.click={spread()}
    >
      "Spread"
    </button>
  </div>
}

view Purse(left: Int, allowance: Int) {
  <div>
    <p class="left"><b>"{left}"</b> " of {allowance} points left"</p>
    <progress aria-label="Points left" value={left} max={allowance}></progress>
    if allowance > base_allowance {
      <small class="carried">
        "Includes {words.points(allowance - base_allowance)} spoiled last time"
      </small>
    }
  </div>
}

view SaveStatus(is_saved: Bool, has_voted: Bool) {
  <p
    role="status"
    class="status"
    class.warning={not is_saved}
    class.success={is_saved and has_voted}
  >
    if not is_saved {
      "Your changes aren't saved yet."
    } else if has_voted {
      "Saved. You can revise it until closing."
    } else {
      "You haven't voted. Only you see your paper."
    }
  </p>
}

view MarkRow(mark: Mark, on.put: Int) {
  <li>
    <span>{words.short_date(mark.day)}</span>
    <PointsField mark={mark} on.put={on.put(value)}/>
    <button
      type="button"
      class="ghost icon small"
      aria-label="Clear {words.long_date(mark.day)}"
      on.click={on.put(0)}
    >
      <Icon name={icons.x}/>
    </button>
  </li>
}
