// One anchorage: the latest word on each topic, and everything that's been asked about it.
import icons { Icon }
import locale
import time { Date }
import ../../src/account
import ../../src/anchorages { Overview }
import ../../src/board { Card, Filter }
import ./layout { Empty, Shell }
import ./moderator_tools { ModeratorTools }
import ./question_parts { Pager, QuestionCards, Signature, topic_icon }
import ./stamp { LastKnownVisit, Stamp }
import ./status_badge { StatusBadge }
import ./visit_forms { NewVisitDialog }

view AnchorageScreen(id: Text, edit before: Text? = none) at "/anchorages/{id}" in Shell {
  live overview = await Server.anchorages.one(id)
  live last_known_visit = await Server.anchorages.last_known_visit(id)
  live latest_word = await Server.board.latest_word(id)
  live page = await Server.board.page(Filter { anchorage_id: id }, @before)
  live me = await Server.account.me()

  <title>{@overview.entry.details.name}</title>
  <AnchorageHeader overview={@overview} last_known_visit={@last_known_visit} today={@me.today}/>
  if @me.is_moderator {
    <ModeratorTools address_id={id} entry={@overview.entry}/>
  }
  if not @latest_word.is_empty() {
    <h2>"The latest word"</h2>
    <div class="tiles">
      for card in @latest_word key card.question.id { <WordTile card={card} today={@me.today}/> }
    </div>
  }
  if @page.cards.is_empty() {
    <Empty icon={icons.binoculars} title="Nobody has asked about this one yet."/>
  } else {
    <h2>"Questions"</h2>
    <QuestionCards cards={@page.cards} today={@me.today}/>
  }
  <Pager before={edit @before} page={@page}/>
}

view AnchorageHeader(overview: Overview, last_known_visit: Date?, today: Date) {
  live entry = overview.entry
  var is_logging = false

  <header>
    <hgroup>
      <p class="eyebrow">{@entry.details.island.label} <StatusBadge status={@entry.status}/></p>
      <h1>{@entry.details.name}</h1>
      <p>
        {@entry.details.about}
        if not overview.other_names.is_empty() {
          " Also called {locale.list(overview.other_names)}."
        }
        if overview.my_last_there is some(day) { " You were last there on {locale.date(day)}." }
      </p>
      <p>"Last known visit: " <LastKnownVisit day={last_known_visit} today={today}/></p>
    </hgroup>
    if @entry.status is not :retired {
      <button on.click={@is_logging = true}><Icon name={icons.notebook_pen}/>"Log a visit"</button>
      <a class="button primary" href="/ask?anchorage={@entry.id}">
        <Icon name={icons.send}/>
        "Ask about it"
      </a>
    }
  </header>
  if @is_logging {
    <NewVisitDialog today={today} anchorage_id={@entry.id} on.close={@is_logging = false}/>
  }
}

view WordTile(card: Card, today: Date) {
  answer = card.freshest else return
  question = card.question

  <article class="card question word">
    <div class="row">
      <h3>
        <a class="covering row" href="/questions/{question.id}">
          <Icon name={topic_icon(question.topic)}/>
          {question.topic.label}
        </a>
      </h3>
      <Stamp day={answer.last_there} today={today}/>
    </div>
    <p class="byline">"“{question.text}”"</p>
    <p class="words">{answer.text}</p>
    <p class="byline"><Signature skipper={answer.writer}/></p>
  </article>
}
