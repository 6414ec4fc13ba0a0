// The forms that write an answer and reword one.
import calls
import editing { Draft }
import time { Date }
import widgets/toasts
import ../../src/answers
import ../../src/threads { ShownAnswer }
import ./layout { DialogButtons }
import ./stamp { Stamp }

// `children` are any other buttons.
pub view AnswerForm(question_id: Str, stamp: Date, today: Date, on.post, children: view()) {
  live decision = calls.deciding_on(stamp)

  <div class="answer">
    <Stamp day={stamp} today={today}/>
    <form
      on.submit={
        await Server.answers.write(question_id, @decision.seen, form)
        form.reset()
        toasts.show("Your answer has been posted.", kind: :success)
        await on.post()
      }
    >
      <div>
        <textarea
          name="text"
          aria-label="Your answer"
          placeholder="How was it when you were there?"
          required
        ></textarea>
      </div>
      <div class="row">
        <small class="muted">"Every skipper will see this date on it, for good."</small>
        <div class="row end">children() <button class="primary">"Post answer"</button></div>
      </div>
    </form>
  </div>
}

pub view RewordForm(question_id: Str, answer: ShownAnswer, on.close) {
  var draft = Draft.of(answer.text)

  <form
    edits={edit @draft}
    key={answer.id}
    on.submit={
      await Server.answers.reword(question_id, answer.id, form)
      on.close()
    }
  >
    <div><textarea aria-label="New wording" value={edit @draft} required autofocus></textarea></div>
    <small class="muted">"It keeps its date. If you've been back, write a new answer."</small>
    <DialogButtons accept="Save" on.cancel={on.close()}/>
  </form>
}
