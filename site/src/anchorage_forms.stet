// The dialogs that add an anchorage and edit one.
import editing { Draft }
import widgets/dialog
import ../../share/islands { Island }
import ../../src/anchorages { Details, Entry }
import ../../src/moderation
import ./layout { DialogButtons, Field }

// `on.add` is given the new anchorage's id.
pub view NewAnchorageDialog(is_moderator: Bool, on.add: Text, on.close) {
  live title = if is_moderator { "Add an anchorage" } else { "Suggest an anchorage" }
  var draft = Draft<Details>.blank()

  <dialog.Dialog aria-label={@title} on.close={on.close()}>
    <form
      edits={edit @draft}
      key={1}
      on.submit={
        id = await Server.anchorages.add(form)
        await on.add(id)
      }
    >
      <h2>{@title}</h2>
      if not is_moderator {
        <p class="muted">"You can use it at once. A moderator will check it later."</p>
      }
      <AnchorageFields details={edit @draft}/>
      <DialogButtons accept="Add to the list" on.cancel={on.close()}/>
    </form>
  </dialog.Dialog>
}

pub view EditAnchorageDialog(entry: Entry, on.close) {
  var draft = Draft.of(entry.details)

  <dialog.Dialog aria-label="Edit the anchorage" on.close={on.close()}>
    <form
      edits={edit @draft}
      key={entry.id}
      on.submit={
        await Server.moderation.change(entry.id, form)
        on.close()
      }
    >
      <h2>"Edit the anchorage"</h2>
      <AnchorageFields details={edit @draft}/>
      <DialogButtons accept="Save" on.cancel={on.close()}/>
    </form>
  </dialog.Dialog>
}

view AnchorageFields(edit details: Draft<Details>) {
  <Field label="Name" value={edit @details.name} required autofocus autocomplete="off"/>
  <div>
    <label>
      "Which island"
      <select value={edit @details.island} required>
        <option value="">"Choose one"</option>
        for island in Island.all { <option value={island.name}>{island.label}</option> }
      </select>
    </label>
  </div>
  <Field label="Where it lies" value={edit @details.about} placeholder="Optional"/>
}
