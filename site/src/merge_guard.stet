// Keeps a moderator's press from changing an anchorage that they never chose.
//
// Someone else's merge can turn an open page into the kept anchorage's, with the buttons where they
// were. But the page's address is then a merged name's, and the server refuses any change to one of
// those, in words that name the merge. So the guard addresses the next press to that name. It can
// change nothing, and its refusal tells the moderator. Later presses go to the anchorage shown.
//
// `calls.deciding_on` wouldn't do alone, since it lets through a button that the merge has brought.
import calls { CallError, Seen }
import router
import ../../share/merges { merged_code }
import ../../src/anchorages { Entry }

pub helper merge_guard(address_id: Text, shown: Entry) {
  live opening = page_opening(address_id, shown.id)
  var meant_id = @opening.shown_id
  var is_told = false
  live has_turned = shown.id != @meant_id

  // This changes when the page turns, and again when the moderator has been told.
  pub live stage = (shown.id, @meant_id)

  // Calls `decide` with what was seen, unless the page has turned since the moderator chose it.
  pub fn send(seen: Seen<Entry>, decide: fn(Seen<Entry>) fails CallError) {
    // allow(unchecked-edit): A merged name is always refused.
    addressed = if @has_turned { Seen.of(Entry { ..shown, id: address_id }) } else { seen }
    await decide(addressed) catch error {
      if error.code == merged_code { @is_told = true }
      fail error
    }
  }

  // This needs both, since a press that was on its way can be refused before the page turns.
  task accept_merge {
    run while @is_told and @has_turned

    (@meant_id, @is_told) = (shown.id, false)
  }
}

// ## Coming back
// Back draws a screen as it was, and then starts it over if that has changed. The moderator has by
// then seen the old anchorage, so that has to be kept outside the view.

data Drawn { address_id: Text, shown_id: Text }

var last_drawn: Drawn? = none

// Its `shown_id` is of the anchorage that the moderator saw as the page opened.
helper page_opening(address_id: Text, current_id: Text) {
  pub var shown_id: Text = match @last_drawn {
    some(drawn) if drawn.address_id == address_id and router.arrival is :back_forward =>
      drawn.shown_id
    else => current_id
  }

  task remember {
    restart on current_id

    @last_drawn = Drawn { address_id, shown_id: current_id }
  }
}
