// One anchorage.
import ../../src/account
import ../../src/anchorages
import ./anchorages_screen { StatusBadge }
import ./layout { Shell }
import ./moderator_tools { ModeratorTools }

view AnchorageScreen(id: Text) at "/anchorages/{id}" in Shell {
  live entry = await Server.anchorages.one(id)
  live me = await Server.account.me()
  live details = @entry.details

  <title>{@details.name}</title>
  <header>
    <hgroup>
      <p class="eyebrow">{@details.island.label} <StatusBadge status={@entry.status}/></p>
      <h1>{@details.name}</h1>
      if not @details.about.is_blank() { <p>{@details.about}</p> }
    </hgroup>
  </header>
  if @me.is_moderator { <ModeratorTools entry={@entry}/> }
}
