// The questions that are waiting for a skipper, and the ones that they're waiting on.
import icons { Icon }
import time { Date }
import widgets/toasts
import ../../src/account
import ../../src/anchorages
import ../../src/board
import ../../src/inbox { Waiting }
import ./answer_forms { AnswerForm }
import ./layout { Empty, Shell }
import ./question_parts { AskedBy, QuestionCards, QuestionTags }
import ./stamp { Stamp }

view InboxScreen() at "/inbox" in Shell {
  live waiting = await Server.inbox.list()
  live mine = await Server.board.mine()
  live me = await Server.account.me()

  // A question can leave the inbox at any moment, as when a fresher boat logs its visit. One that
  // the skipper has begun to answer stays on the screen until they're done with it.
  var begun = Map<Text, Waiting>()
  live lingering = @begun.values().filter(it => not @waiting.any(item => id_of(item) == id_of(it)))
  live shown = (@waiting + @lingering).sorted_by(id_of).reversed()

  <title>"Inbox"</title>
  <div class="reading stack">
    <hgroup>
      <h1>"Inbox"</h1>
      <p>"Questions about bays where yours was one of the last three boats."</p>
    </hgroup>
    if @shown.is_empty() {
      <Empty icon={icons.inbox} title="Nobody is waiting on you.">
        <p>"Keep " <a href="/log">"your log"</a> " up to date, and questions will find you."</p>
      </Empty>
    }
    for item in @shown key item.question.id {
      <WaitingCard
        item={item}
        today={@me.today}
        may_pass={@waiting.has(item)}
        on.begin={@begun[id_of(item)] = item}
        on.finish={_ = @begun.swap_remove(id_of(item))}
      />
    }
    if not @mine.is_empty() {
      <h2 class="heading">"Your open questions"</h2>
      <QuestionCards cards={@mine} today={@me.today}/>
    }
  </div>
}

fn id_of(item: Waiting) -> Text { item.question.id }

view WaitingCard(item: Waiting, today: Date, may_pass: Bool, on.begin, on.finish) {
  live question = item.question

  // A card that lingers has only a copy of `item`, so its stamp comes from a query of its own. The
  // form wouldn't notice a change that came by way of a var.
  live overview = Server.anchorages.one(@question.place.id)
  live stamp = @overview?.my_last_there else item.my_last_there

  action pass() {
    skip if running

    if may_pass {
      await Server.inbox.pass(@question.id)
      toasts.show("It goes to the next boat, if there is one.")
    }

    await on.finish()
  }

  <article class="card question waiting" on.input={on.begin()}>
    <QuestionTags question={@question}/>
    <h3><a href="/questions/{@question.id}">{@question.text}</a></h3>
    <AskedBy question={@question} today={today}/>
    if item.my_answer is some(answer) and answer.last_there < @stamp {
      <div class="answer preview earlier">
        <Stamp day={answer.last_there} today={today}/>
        <div>
          <p class="byline"><strong>"You've been back since you answered:"</strong></p>
          <p class="words">{answer.text}</p>
        </div>
      </div>
    }
    <div class="preview">
      <AnswerForm question_id={@question.id} stamp={@stamp} today={today} on.post={on.finish()}>
        <button type="button" class="ghost" on.click={pass()}>
          if may_pass { <Icon name={icons.forward}/> "Pass it on" } else { "Leave it" }
        </button>
      </AnswerForm>
    </div>
  </article>
}
