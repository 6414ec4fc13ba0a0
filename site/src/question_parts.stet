// The parts that a question is drawn from, wherever it appears.
import icons { Icon }
import locale
import time { Date }
import widgets/relative_time { RelativeTime }
import ../../share/signatures
import ../../share/topics { Topic }
import ../../src/board { Card, CardPage }
import ../../src/threads { Byline, Summary }
import ./stamp { Stamp }

pub table topic_icon(topic: Topic) -> icons.Drawing {
  :swell     => icons.waves
  :moorings  => icons.life_buoy
  :holding   => icons.anchor
  :water     => icons.droplets
  :ashore    => icons.tree_palm
  :clearance => icons.flag
  :other     => icons.compass
}

// Only a moderator has an address to show. It's set apart, so that no name can imitate or reorder
// it.
pub view Signature(skipper: Byline, address: Text? = none) {
  {signatures.shown(skipper.name, skipper.boat)}
  if address is some(email) { " " <bdi class="address">{email}</bdi> }
}

// Where and what a question is about.
pub view QuestionTags(question: Summary) {
  live place = question.place

  <div class="row tags">
    <a class="eyebrow" href="/anchorages/{@place.id}">"{@place.name} · {@place.island.label}"</a>
    <span class="badge"><Icon name={topic_icon(question.topic)}/>{question.topic.label}</span>
    if question.progress is :settled { <span class="badge success">"Settled"</span> }
  </div>
}

pub view AskedBy(question: Summary, today: Date, address: Text? = none) {
  <p class="byline">
    <Signature skipper={question.asker} address={address}/>
    " · "
    <RelativeTime at={question.asked_at} is_past={true}/>
    if question.arriving is some(day) and day >= today {
      " · "
      <strong>"Arriving {locale.date(day, :month_and_day)}"</strong>
    }
  </p>
}

pub view QuestionCards(cards: List<Card>, today: Date) {
  <div id="questions" class="stack" tabindex="-1">
    for card in cards key card.question.id { <QuestionCard card={card} today={today}/> }
  </div>
}

view QuestionCard(card: Card, today: Date) {
  live question = card.question

  <article class="card question">
    <QuestionTags question={@question}/>
    <h3><a class="covering" href="/questions/{@question.id}">{@question.text}</a></h3>
    <AskedBy question={@question} today={today}/>
    if card.freshest is some(answer) {
      <div class="answer preview">
        <Stamp day={answer.last_there} today={today}/>
        <div>
          <p class="words">{answer.text}</p>
          <p class="byline">
            <Signature skipper={answer.writer}/>
            if card.answer_count > 1 { " · Freshest of {card.answer_count} answers" }
          </p>
        </div>
      </div>
    } else if @question.progress is :open {
      <p class="status warning">"Waiting for an answer"</p>
    } else {
      <p class="status">"No answers"</p>
    }
  </article>
}

// Goes below a page's QuestionCards, and takes the reader to the top of those after a press.
pub view Pager(edit before: Text?, page: CardPage) {
  var is_turning = false

  fn turn_to(cursor: Text?) { (@before, @is_turning) = (cursor, true) }

  // The old page stays on the screen until the new one has come.
  task show_first_question {
    run while @is_turning and page.before == @before

    Window.focus("questions")
    Window.scroll_to("questions")
    @is_turning = false
  }

  <div class="row">
    if @before is not none {
      <button on.click={turn_to(none)}>"Newest questions"</button>
    }
    if page.next is not none {
      <button class="end" on.click={turn_to(page.next)}>"Older questions"</button>
    }
  </div>
}
