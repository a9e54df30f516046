// A ballot's terms, as members read them.
import ../../share/period { Period }
import ../../share/terms { Terms }
import ./words

pub view TermsSummary(terms: Terms) {
  if not terms.note.is_blank() { <blockquote>{terms.note}</blockquote> }
  <dl class="terms">
    <div><dt>"Voting closes"</dt><dd>{words.moment(terms.closes_at)}</dd></div>
    <div><dt>"Recovery"</dt><dd>{words.days(terms.recovery_days)}</dd></div>
    <div><dt>"In a tie"</dt><dd>{words.tie_rule(terms.tie_rule)}</dd></div>
  </dl>
}

// `extra` draws what follows each date, given its recovery period.
pub view DatesOnOffer(terms: Terms, extra: view(Period)) {
  <ul class="list offer">
    for position, period in terms.periods() key position {
      <li>
        <span class="letter date-{position}">{words.letter(position)}</span>
        <div>
          <span class="start">{words.full_date(period.start)}</span>
          <small>"Smooth again {words.short_date(period.first_smooth_day())}"</small>
        </div>
        extra(period)
      </li>
    }
  </ul>
}
