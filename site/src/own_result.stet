// What a result means for the member who is reading it. It's left off a printed notice.
import icons { Icon }
import ../../share/paper { Paper, spent }
import ../../share/plan { Plan }
import ./words

// `is_credit_older` says that `plan` came after the credit was settled, so the two needn't agree.
pub view OwnResult(paper: Paper, credit: Int, plan: Plan, is_credit_older: Bool) {
  <div class="card stack own-result">
    <p class="eyebrow"><Icon name={icons.lock}/>" Only you see this"</p>
    if paper.is_empty() {
      <h2>"You didn't vote in this ballot"</h2>
    } else if is_credit_older {
      <h2>"{words.points(credit)} credited"</h2>
      <p>
        "That was settled when the next ballot opened, and stays as it was. Your days are marked by what now stands."
      </p>
    } else if credit == 0 {
      <h2>"All your days are safe"</h2>
      <p>"So no points are credited."</p>
    } else {
      <h2>"{words.points(credit)} credited"</h2>
      <p>
        "This date spoils {credit} of the {words.points(spent(paper))} that you placed, so you hold that many more in the ballot that follows."
      </p>
    }
    if not paper.is_empty() {
      <ul class="list">
        for mark in paper key mark.day.day_number() {
          <li>
            <div>{words.short_date(mark.day)}</div>
            if plan is :aerate(bumpy) and bumpy.covers(mark.day) {
              <span class="badge warning">"Spoiled"</span>
            } else {
              <span class="badge success">"Smooth"</span>
            }
            <b class="number">"{mark.points}"</b>
          </li>
        }
      </ul>
    }
  </div>
}
