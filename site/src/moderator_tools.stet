// What a moderator can do to one anchorage.
import calls { Seen }
import icons { Icon }
import ../../share/merges { merged_code }
import ../../src/anchorages { Entry }
import ../../src/moderation
import ./anchorage_forms { EditAnchorageDialog }
import ./merge_dialog { MergeDialog }

// Someone else's merge can turn the page into another anchorage's. A decision is then still sent
// for the one that the moderator opened, until the server's refusal has told them of the merge.
// `deciding_on` wouldn't do alone, since it lets through a button that the merge has brought.
pub view ModeratorTools(entry: Entry) {
  var meant = entry
  var is_told = false

  // The refusal can come before the page has heard of the merge.
  task move_on {
    run while @is_told and entry.id != @meant.id

    (@meant, @is_told) = (entry, false)
  }

  // The key closes any dialog at the merge, and keeps one refusal from being followed by another.
  <Tools key={(entry.id, @meant.id)} entry={entry} meant={@meant} on.told={@is_told = true}/>
}

view Tools(entry: Entry, meant: Entry, on.told) {
  live decision = calls.deciding_on(entry)
  var is_editing = false
  var is_merging = false

  fn decide(is_retiring: Bool) {
    // allow(unchecked-edit): `meant` is only sent once it has been merged, to be refused.
    seen = if meant.id == entry.id { @decision.seen } else { Seen.of(meant) }
    {
      if is_retiring {
        await Server.moderation.retire(seen)
      } else {
        await Server.moderation.approve(seen)
      }
    } catch error {
      if error.code == merged_code { await on.told() }
      fail error
    }
  }

  <div class="tools row" role="group" aria-label="Moderator's tools">
    <span class="row muted"><Icon name={icons.shield_check}/>"Moderator"</span>
    <div class="row end">
      if entry.status is not :listed {
        <button class="small" on.click={await decide(is_retiring: false)}>
          if entry.status is :retired { "List it again" } else { "List it" }
        </button>
      }
      <button class="small" on.click={@is_editing = true}>"Edit"</button>
      <button class="small" on.click={@is_merging = true}>"Merge into another"</button>
      if entry.status is not :retired {
        <button class="small" on.click={await decide(is_retiring: true)}>"Retire"</button>
      }
    </div>
  </div>
  if @is_editing {
    <EditAnchorageDialog entry={entry} on.close={@is_editing = false}/>
  }
  if @is_merging {
    <MergeDialog duplicate={entry} on.close={@is_merging = false}/>
  }
}
