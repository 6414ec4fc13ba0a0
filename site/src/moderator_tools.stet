// What a moderator can do to one anchorage.
import calls
import icons { Icon }
import ../../src/anchorages { Entry }
import ../../src/moderation
import ./anchorage_forms { EditAnchorageDialog }
import ./merge_dialog { MergeDialog }
import ./merge_guard { merge_guard }

pub view ModeratorTools(address_id: Text, entry: Entry) {
  live guard = merge_guard(address_id, entry)

  // The key closes any dialog at a merge, and keeps one refusal from being followed by another.
  <Tools key={@guard.stage} entry={entry} guard={@guard}/>
}

view Tools(entry: Entry, guard: merge_guard) {
  live decision = calls.deciding_on(entry)
  var is_editing = false
  var is_merging = false

  fn approve() {
    await guard.send(@decision.seen, seen => await Server.moderation.approve(seen))
  }

  fn retire() {
    await guard.send(@decision.seen, seen => await Server.moderation.retire(seen))
  }

  <div class="tools row" role="group" aria-label="Moderator's tools">
    <span class="row muted"><Icon name={icons.shield_check}/>"Moderator"</span>
    <div class="row end">
      if entry.status is not :listed {
        <button class="small" on.click={await approve()}>
          if entry.status is :retired { "List it again" } else { "List it" }
        </button>
      }
      <button class="small" on.click={@is_editing = true}>"Edit"</button>
      <button class="small" on.click={@is_merging = true}>"Merge into another"</button>
      if entry.status is not :retired {
        <button class="small" on.click={await retire()}>"Retire"</button>
      }
    </div>
  </div>
  if @is_editing {
    <EditAnchorageDialog entry={entry} on.close={@is_editing = false}/>
  }
  if @is_merging {
    <MergeDialog duplicate={entry} on.close={@is_merging = false}/>
  }
}
