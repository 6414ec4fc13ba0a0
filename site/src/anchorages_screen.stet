// The list of anchorages.
import icons { Icon }
import router
import ../../src/account
import ../../src/anchorages { ListedAnchorage }
import ../../src/moderation
import ./anchorage_forms { NewAnchorageDialog }
import ./anchorage_table { AnchorageTable }
import ./layout { Empty, Shell }
import ./twins { likely_twin }

view AnchoragesScreen() at "/anchorages" in Shell {
  live all = await Server.anchorages.dated_list()
  live me = await Server.account.me()
  var is_adding = false

  <title>"Anchorages"</title>
  <header>
    <hgroup>
      <h1>"Anchorages"</h1>
      <p>"From St Vincent down to Carriacou."</p>
      <p>
        "A last known visit comes from the answers and your own log, since the others are private."
      </p>
    </hgroup>
    <button class="primary" on.click={@is_adding = true}>
      <Icon name={icons.plus}/>
      if @me.is_moderator { "Add an anchorage" } else { "Suggest an anchorage" }
    </button>
  </header>
  if @me.is_moderator { <Suggestions all={@all.map(it => it.anchorage)}/> }
  if @all.is_empty() {
    <Empty icon={icons.anchor} title="No anchorages are listed yet."/>
  } else {
    shown = @all.filter(it => @me.is_moderator or it.anchorage.status is not :retired)
    <AnchorageTable anchorages={shown} today={@me.today}/>
  }
  if @me.is_moderator {
    <p>
      <button on.click={await Server.moderation.add_usual_anchorages()}>
        "Add the usual anchorages"
      </button>
      <small class="muted beside">
        "The best-known bays, apart from any that are here already."
      </small>
    </p>
  }
  if @is_adding {
    <NewAnchorageDialog
      is_moderator={@me.is_moderator}
      on.add={router.push("/anchorages/{value}")}
      on.close={@is_adding = false}
    />
  }
}

view Suggestions(all: List<ListedAnchorage>) {
  live waiting = all.filter(it => it.status is :unchecked)

  if not @waiting.is_empty() {
    <section class="card stack">
      <h2>"Suggestions to check"</h2>
      <ul class="list">
        for suggestion in @waiting {
          <li>
            <div>
              {suggestion.name}
              <small>
                {suggestion.island.label}
                if likely_twin(all, suggestion.id) is some(twin) { " · Looks like {twin.name}" }
              </small>
            </div>
            <a
              class="button small"
              href="/anchorages/{suggestion.id}"
              aria-label="Check {suggestion.name}"
            >
              "Check"
            </a>
          </li>
        }
      </ul>
    </section>
  }
}
