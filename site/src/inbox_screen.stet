// The questions that are waiting for a skipper, and the ones that they're waiting on.
import icons { Icon }
import time { Date }
import widgets/toasts
import ../../src/account
import ../../src/board
import ../../src/inbox { Waiting }
import ./answer_forms { AnswerForm }
import ./layout { Empty, Shell }
import ./question_parts { AskedBy, QuestionCards, QuestionTags }

view InboxScreen() at "/inbox" in Shell {
  live waiting = await Server.inbox.list()
  live mine = await Server.board.mine()
  live me = await Server.account.me()

  <title>"Inbox"</title>
  <div class="reading stack">
    <hgroup>
      <h1>"Inbox"</h1>
      <p>"Questions about bays where yours was one of the last three boats."</p>
    </hgroup>
    if @waiting.is_empty() {
      <Empty icon={icons.inbox} title="Nobody is waiting on you.">
        <p>"Keep " <a href="/log">"your log"</a> " up to date, and questions will find you."</p>
      </Empty>
    }
    for item in @waiting key item.question.id { <WaitingCard item={item} today={@me.today}/> }
    if not @mine.is_empty() {
      <h2 class="heading">"Your open questions"</h2>
      <QuestionCards cards={@mine} today={@me.today}/>
    }
  </div>
}

view WaitingCard(item: Waiting, today: Date) {
  live question = item.question

  <article class="card question waiting">
    <QuestionTags question={@question}/>
    <h3><a href="/questions/{@question.id}">{@question.text}</a></h3>
    <AskedBy question={@question} today={today}/>
    <div class="preview">
      <AnswerForm question_id={@question.id} stamp={item.my_stamp} today={today}>
        <button
          type="button"
          class="ghost"
          on.click={
            await Server.inbox.pass(@question.id)
            toasts.show("It goes to the next boat, if there is one.")
          }
        >
          <Icon name={icons.forward}/>
          "Pass it on"
        </button>
      </AnswerForm>
    </div>
  </article>
}
