// What a moderator can do to one anchorage.
import calls { Seen }
import icons { Icon }
import router
import ../../share/merges { merged_code }
import ../../src/anchorages { Entry }
import ../../src/moderation
import ./anchorage_forms { EditAnchorageDialog }
import ./merge_dialog { MergeDialog }

// The id in the address where the tools were last drawn, and the anchorage that it showed. Back
// draws a screen as it was, and then starts it over if that has changed, so a view can't keep this.
var last_drawn: (Text, Text)? = none

// Someone else's merge can turn the page into another anchorage's. A decision is then sent for the
// merged name in the address, until the server's refusal has told the moderator of the merge.
// `deciding_on` wouldn't do alone, since it lets through a button that the merge has brought.
pub view ModeratorTools(address_id: Text, entry: Entry) {
  var meant_id: Text = match @last_drawn {
    some((id, shown_id)) if id == address_id and router.arrival is :back_forward => shown_id
    else => entry.id
  }

  var is_told = false
  live merged_id: Text? = if entry.id == @meant_id { none } else { address_id }

  task remember {
    restart on entry.id

    @last_drawn = (address_id, entry.id)
  }

  // The refusal can come before the page has heard of the merge.
  task move_on {
    run while @is_told and entry.id != @meant_id

    (@meant_id, @is_told) = (entry.id, false)
  }

  // The key closes any dialog at the merge, and keeps one refusal from being followed by another.
  <Tools
    key={(entry.id, @meant_id)}
    entry={entry}
    merged_id={@merged_id}
    on.told={@is_told = true}
  />
}

view Tools(entry: Entry, merged_id: Text?, on.told) {
  live decision = calls.deciding_on(entry)
  var is_editing = false
  var is_merging = false

  fn decide(is_retiring: Bool) {
    // allow(unchecked-edit): A merged name is always refused.
    seen = if merged_id is some(id) { Seen.of(Entry { ..entry, id }) } else { @decision.seen }
    {
      if is_retiring {
        await Server.moderation.retire(seen)
      } else {
        await Server.moderation.approve(seen)
      }
    } catch error {
      if error.code == merged_code { await on.told() }
      fail error
    }
  }

  <div class="tools row" role="group" aria-label="Moderator's tools">
    <span class="row muted"><Icon name={icons.shield_check}/>"Moderator"</span>
    <div class="row end">
      if entry.status is not :listed {
        <button class="small" on.click={await decide(is_retiring: false)}>
          if entry.status is :retired { "List it again" } else { "List it" }
        </button>
      }
      <button class="small" on.click={@is_editing = true}>"Edit"</button>
      <button class="small" on.click={@is_merging = true}>"Merge into another"</button>
      if entry.status is not :retired {
        <button class="small" on.click={await decide(is_retiring: true)}>"Retire"</button>
      }
    </div>
  </div>
  if @is_editing {
    <EditAnchorageDialog entry={entry} on.close={@is_editing = false}/>
  }
  if @is_merging {
    <MergeDialog duplicate={entry} on.close={@is_merging = false}/>
  }
}
