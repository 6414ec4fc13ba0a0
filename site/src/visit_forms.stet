// The dialogs that log a visit and correct one.
import editing { Draft }
import form_state
import time { Date }
import widgets/dialog
import widgets/toasts
import ../../src/anchorages
import ../../src/visits { LoggedVisit }
import ./anchorage_picker { AnchoragePicker }
import ./layout { DialogButtons, Field }

pub view NewVisitDialog(today: Date, anchorage_id: Text? = none, on.close) {
  live all = Server.anchorages.list()

  <dialog.Dialog aria-label="Log a visit" on.close={on.close()}>
    <form
      id="new-visit"
      on.submit={
        // allow(unchecked-edit): It only adds, and what it starts with is a suggestion.
        await Server.visits.add(form)
        toasts.show("That's in your log.", kind: :success)
        on.close()
      }
    >
      <h2>"Log a visit"</h2>
      if @all is some(all) { <AnchoragePicker all={all} chosen_id={anchorage_id}/> }
      <div class="pair">
        <Field label="Arrived" name="arrived" type="date" required/>
        <Field label="Left" name="departed" type="date" required/>
      </div>
      <div class="row still-there">
        <small class="muted">"Not left yet? Put today, and correct it when you leave."</small>
        <button
          type="button"
          class="small"
          on.click={await form_state.enter("new-visit", "departed", "{today}")}
        >
          "Still there"
        </button>
      </div>
      <DialogButtons accept="Add to my log" on.cancel={on.close()}/>
    </form>
  </dialog.Dialog>
}

pub view EditVisitDialog(visit: LoggedVisit, on.close) {
  var draft = Draft.of(visit.dates)

  <dialog.Dialog aria-label="Change the dates" on.close={on.close()}>
    <form
      edits={edit @draft}
      key={visit.id}
      on.submit={
        await Server.visits.change(visit.id, form)
        on.close()
      }
    >
      <h2>{visit.place.name}</h2>
      <div class="pair">
        <Field label="Arrived" type="date" value={edit @draft.arrived} required/>
        <Field label="Left" type="date" value={edit @draft.departed} required/>
      </div>
      <p class="muted">"Answers that you've already written keep their dates."</p>
      <DialogButtons accept="Save" on.cancel={on.close()}/>
    </form>
  </dialog.Dialog>
}
