// The fields in which a day's points are typed. A field's number only goes on the paper as the
// field is left, so that its row can't go from under the cursor. The rest of this file makes up for
// that.
import browser
import time { Date }
import ../../share/paper { Mark, Paper }
import ./words

pub view PointsField(mark: Mark, on.put: Int) {
  live points: Int? = mark.points  // optional, so that emptying the field is a change too

  <input
    id={field_id(mark.day)}
    type="number"
    min="0"
    aria-label="Points on {words.long_date(mark.day)}"
    value={@points}
    on.change={on.put(value else 0)}
  />
}

fn field_id(day: Date) -> HtmlName { "points-{day}" }

// No event says when a field is put back, as it is after a typo, so they're looked at this often.
const time_between_looks = 200ms

// Follows the fields of `paper`. Call `note_keystroke` whenever one is typed in.
pub helper points_fields(paper: Paper) {
  // True while a field has a number that isn't on the paper yet, or something that isn't a number.
  pub var differ_from_paper = false

  // This is only counted so that each keystroke restarts the comparison.
  var keystrokes = 0

  pub fn note_keystroke() { @keystrokes += 1 }

  task compare {
    run while @keystrokes > 0
    restart on @keystrokes, paper

    loop {
      await next_draw()
      @differ_from_paper = paper.any(mark => number_in_field(mark.day) != mark.points)
      if not @differ_from_paper { return }

      await sleep(time_between_looks)
    }
  }
}

// This asks the browser, since a field's own handler isn't run for a typo, and undoes the typing.
fn number_in_field(day: Date) -> Int? {
  field = try document.get_element_by_id(field_id(day))
  (try field.as<HTMLInputElement>()).value.to_int()
}

// Puts the number that's being typed on the paper, as leaving its field would, and waits until the
// paper has been drawn again.
pub fn finish_typing() {
  if document.active_element is some(field) { Window.report_change(field.id) }
  await next_draw()
}
