import editing { Draft }
import ./form_parts { Field }
import ../building
import ../rules/readings { Day }
import ../rules/refusal { Refusal }

pub data Picked { day: Day }

// The date stays once its week is closed, since the next to be picked is often the week after.
pub view ClosedWeekForm() {
  var draft = Draft<Picked>.blank()
  var refusal: Refusal? = none

  // A refusal is about one date in one log.
  task forget_refusal {
    restart on @draft.day.value(), building.logbook.closed_weeks

    @refusal = none
  }

  fn save(entered: Picked) {
    building.change("Week closed", logbook => logbook.close_week(entered.day))
  }

  <form
    edits={edit @draft}
    key="closed week"
    on.submit={save(form) catch Refusal(why) { @refusal = why }}
  >
    <Field label="Any day of the week"><input type="date" value={edit @draft.day}/></Field>
    if @refusal is some(why) { <p class="alert danger" role="alert">{why.message}</p> }
    <div><button>"Close the week"</button></div>
  </form>
}
