// The dialog in which a moderator merges a duplicate name into the anchorage that's kept.
import calls
import router
import widgets/dialog
import widgets/toasts
import ../../src/anchorages { Entry }
import ../../src/moderation
import ./anchorage_picker { AnchoragePicker }
import ./layout { DialogButtons }
import ./twins { likely_twin }

pub view MergeDialog(duplicate: Entry, on.close) {
  live all = Server.anchorages.list()
  var kept_id: Text? = none

  fn choose(anchorage_id: Text) { @kept_id = anchorage_id }

  <dialog.Dialog aria-label="Merge" on.close={on.close()}>
    if @kept_id is some(kept_id) {
      <Chosen duplicate={duplicate} kept_id={kept_id} on.close={on.close()}/>
    } else if @all is some(all) {
      <form on.submit={choose(form)}>
        <h2>"What is “{duplicate.details.name}” another name for?"</h2>
        <AnchoragePicker
          all={all.filter(it => it.id != duplicate.id)}
          chosen_id={likely_twin(all, duplicate.id)?.id}
          offers_to_suggest={false}
        />
        <DialogButtons accept="Next" on.cancel={on.close()}/>
      </form>
    }
  </dialog.Dialog>
}

// Follows the kept anchorage, in case another moderator changes it while the dialog is open.
view Chosen(duplicate: Entry, kept_id: Text, on.close) {
  live kept = Server.anchorages.one(kept_id)

  if @kept is some(kept) {
    <Confirmation duplicate={duplicate} kept={kept.entry} on.close={on.close()}/>
  }
}

view Confirmation(duplicate: Entry, kept: Entry, on.close) {
  live duplicate_decision = calls.deciding_on(duplicate)
  live kept_decision = calls.deciding_on(kept)

  <form
    on.submit={
      await Server.moderation.merge(@duplicate_decision.seen, @kept_decision.seen)
      toasts.show("The names have been merged.", kind: :success)
      router.replace("/anchorages/{kept.id}")
    }
  >
    <h2>"Merge “{duplicate.details.name}” into “{kept.details.name}”?"</h2>
    <p>
      "Its visits and questions will count for {kept.details.name}, {kept.details.island.label}. "
      "Every answer keeps its date. "
      <strong>"This can't be undone."</strong>
    </p>
    // Without this, a double click on Next could land on the button that merges.
    <label><input type="checkbox" required/> "They're the same place"</label>
    <DialogButtons accept="Merge them" on.cancel={on.close()}/>
  </form>
}
