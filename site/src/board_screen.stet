// The first screen, which has everyone's questions.
import icons { Icon }
import ../../share/islands { Island }
import ../../share/topics { Topic }
import ../../src/account
import ../../src/board { Filter, Search }
import ./chart { Chart }
import ./layout { Empty, Shell }
import ./question_parts { Pager, QuestionCards, topic_icon }

view BoardScreen(
  edit island: Island? = none,
  edit topic: Topic? = none,
  edit search: Search = "",
  edit before: Text? = none,
) at "/" in Shell {
  live me = await Server.account.me()
  live open_counts = await Server.board.open_counts()
  live page =
    await Server.board.page(Filter { island: @island, topic: @topic, search: @search }, @before)

  <title>"Ask the Boat Just Back"</title>
  <header>
    <hgroup>
      <h1>"The board"</h1>
      <p>"Each question goes to the three boats that were there last."</p>
    </hgroup>
    <a class="button primary" href="/ask"><Icon name={icons.send}/>"Ask about a bay"</a>
  </header>
  <div class="board">
    <div class="stack">
      <div class="filters" on.input={@before = none}>
        <input
          type="search"
          aria-label="Search"
          placeholder="Search the board"
          maxlength="400"
          value={edit @search}
        />
        <select aria-label="Island" value={edit @island}>
          <option value="">"All islands"</option>
          for choice in Island.all { <option value={choice.name}>{choice.label}</option> }
        </select>
      </div>
      <TopicChips
        chosen={@topic}
        on.choose={
          @topic = value
          @before = none
        }
      />
      if not @page.cards.is_empty() {
        <QuestionCards cards={@page.cards} today={@me.today}/>
      } else if @island is none and @topic is none and @search.is_blank() {
        <Empty icon={icons.sailboat} title="Nobody has asked anything yet.">
          <p>"Ask about your next bay, or " <a href="/log">"log your last one"</a> "."</p>
          if @me.is_moderator {
            <a class="button" href="/anchorages">"Set up the anchorages"</a>
          }
        </Empty>
      } else {
        <Empty icon={icons.binoculars} title="No questions match.">
          <a href="/">"Show them all"</a>
        </Empty>
      }
      <Pager before={edit @before} page={@page}/>
    </div>
    <aside>
      <Chart
        counts={@open_counts}
        chosen={@island}
        on.choose={
          @island = value
          @before = none
        }
      />
      <small class="muted">"Open questions on each island. Not for navigation."</small>
    </aside>
  </div>
}

// Pressing the chosen topic again clears it.
view TopicChips(chosen: Topic?, on.choose: Topic?) {
  <div class="chips" role="group" aria-label="Topic">
    for topic in Topic.all {
      <button
        class="small"
        aria-pressed={topic == chosen}
        on.click={on.choose(if topic == chosen { none } else { topic })}
      >
        <Icon name={topic_icon(topic)}/>
        {topic.label}
      </button>
    }
  </div>
}
