// One question and its answers.
import calls
import icons { Icon }
import locale
import router
import time { Date }
import widgets/dialog
import widgets/toasts
import ../../src/account
import ../../src/answers
import ../../src/moderation { Addresses }
import ../../src/questions { NextBoats, Thread }
import ../../src/threads { ShownAnswer }
import ./answer_forms { AnswerForm, RewordForm }
import ./layout { Shell }
import ./question_parts { AskedBy, QuestionTags, Signature }
import ./stamp { Stamp }
import ./visit_forms { NewVisitDialog }

view ThreadScreen(id: Text) at "/questions/{id}" in Shell {
  live thread = await Server.questions.thread(id)
  live me = await Server.account.me()

  <title>"{@thread.question.place.name}: {@thread.question.topic.label}"</title>
  if @me.is_moderator {
    <ModeratorsThread thread={@thread} today={@me.today}/>
  } else {
    <WholeThread thread={@thread} today={@me.today} addresses={none}/>
  }
}

// Anyone else would be refused this query.
view ModeratorsThread(thread: Thread, today: Date) {
  live addresses = Server.moderation.addresses(thread.question.id)

  <WholeThread thread={thread} today={today} addresses={@addresses}/>
}

view WholeThread(thread: Thread, today: Date, addresses: Addresses?) {
  live question = thread.question

  <div class="reading stack">
    <div class="question">
      <QuestionTags question={@question}/>
      <h1>{@question.text}</h1>
      <AskedBy question={@question} today={today} address={addresses?.asker}/>
    </div>
    <div class="row">
      <p class="whereabouts"><Icon name={icons.radio_tower}/>{whereabouts(thread)}</p>
      <QuestionButtons thread={thread}/>
    </div>
    if thread.next_boats is not :not_offered {
      <AskNextBoats id={@question.id} offer={thread.next_boats}/>
    }
    <div class="row heading">
      <h2>{thread.answers.size.with_noun("answer", "answers")}</h2>
      if thread.answers.size > 1 { <small class="muted end">"Latest visit first"</small> }
    </div>
    for answer in thread.answers {
      <AnswerCard
        question_id={@question.id}
        answer={answer}
        today={today}
        address={addresses?.writers.get(answer.id)}
      />
    }
    <div class="reply">
      if thread.my_last_there is some(stamp) {
        <AnswerForm question_id={@question.id} stamp={stamp} today={today}/>
      } else {
        <VisitFirst thread={thread} today={today}/>
      }
    </div>
  </div>
}

fn whereabouts(thread: Thread) -> Text {
  until = locale.date(thread.last_day, :month_and_day)
  match (thread.question.progress, thread.boats_asked) {
    (:settled, _) => "Settled, so it has left the inboxes."
    (:lapsed, _) => "It left the inboxes after {until}."
    (:open, none) => "Open until {until}."
    (:open, some(0)) if thread.is_bay_retired => "There's no boat to ask, and this bay is retired."
    (:open, some(0)) =>
      "There's no boat to ask yet. It goes to the next to log this bay, until {until}."
    (:open, some(1)) => "With the one boat that can be asked, until {until}."
    (:open, some(count)) => "With the {count} boats that were there last, until {until}."
  }
}

view QuestionButtons(thread: Thread) {
  live id = thread.question.id

  action settle() {
    skip if running

    detail = "It will leave the inboxes, and stay on the board."
    if await dialog.confirm("Settle this question?", detail, accept: "Settle") {
      await Server.questions.settle(@id)
    }
  }

  action remove() {
    skip if running

    detail = "It will go for good, along with any answers."
    if await dialog.confirm(
      "Remove this question?",
      detail,
      accept: "Remove",
      is_destructive: true,
    ) {
      await Server.questions.remove(@id)
      router.replace("/")
    }
  }

  <div class="row end">
    if thread.may_remove {
      <button class="ghost small" on.click={remove()}>"Remove question"</button>
    }
    if thread.may_settle {
      <button class="small" on.click={settle()}>
        <Icon name={icons.check}/>"I have what I need"
      </button>
    }
  </div>
}

view AskNextBoats(id: Str, offer: NextBoats) {
  <form
    class="tools next-boats"
    on.submit={
      await Server.questions.ask_next_boats(id)
      toasts.show("It has gone to the next boats.", kind: :success)
    }
  >
    <div class="row">
      <p class="muted">
        if offer is :not_until(at) {
          "You can ask the next boats from {locale.date_time(at)}."
        } else {
          "Still waiting? Pass over the boats whose inboxes it's in."
        }
      </p>
      <button class="small end" disabled={offer is not :ready}>
        <Icon name={icons.forward}/>"Ask the next boats"
      </button>
    </div>
  </form>
}

view AnswerCard(question_id: Str, answer: ShownAnswer, today: Date, address: Text?) {
  live decision = calls.deciding_on(answer.text)
  var is_editing = false

  action remove() {
    skip if running

    if await dialog.confirm("Remove this answer?", accept: "Remove", is_destructive: true) {
      await Server.answers.remove(question_id, answer.id, @decision.seen)
    }
  }

  <article class="card answer">
    <Stamp day={answer.last_there} today={today}/>
    if @is_editing {
      <RewordForm question_id={question_id} answer={answer} on.close={@is_editing = false}/>
    } else {
      <div>
        <p class="words">{answer.text}</p>
        <div class="row">
          <p class="byline">
            <Signature skipper={answer.writer} address={address}/>
            " · written {locale.moment_date(answer.written_at)}"
            if answer.is_reworded { " · reworded" }
          </p>
          <div class="row end">
            if answer.may_reword {
              <button class="ghost small" on.click={@is_editing = true}>"Reword"</button>
            }
            if answer.may_remove {
              <button class="ghost small" on.click={remove()}>"Remove answer"</button>
            }
          </div>
        </div>
      </div>
    }
  </article>
}

// Takes the place of the form, for someone who hasn't logged the anchorage.
view VisitFirst(thread: Thread, today: Date) {
  live place = thread.question.place
  var is_logging = false

  <div class="row">
    <p class="muted">"Only someone with a logged visit to {@place.name} can answer."</p>
    if not thread.is_bay_retired {
      <button class="end" on.click={@is_logging = true}>"I've been there"</button>
    }
  </div>
  if @is_logging {
    <NewVisitDialog today={today} anchorage_id={@place.id} on.close={@is_logging = false}/>
  }
}
