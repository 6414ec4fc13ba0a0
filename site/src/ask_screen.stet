// The form that asks a question.
import icons { Icon }
import router
import ../../share/topics { Topic }
import ../../src/anchorages
import ../../src/questions
import ./anchorage_picker { AnchoragePicker }
import ./layout { Field, Shell }
import ./question_parts { topic_icon }

view AskScreen(anchorage: Text? = none) at "/ask" in Shell {
  live all = await Server.anchorages.list()
  var topic = Topic.swell

  <title>"Ask about a bay"</title>
  <div class="reading stack">
    <hgroup>
      <h1>"Ask about a bay"</h1>
      <p>"It goes to the three boats that were there last, and every skipper can read it."</p>
    </hgroup>
    <form
      class="card"
      on.submit={
        // allow(unchecked-edit): It only adds, and the anchorage that it starts with is a suggestion.
        id = await Server.questions.ask(form)
        form.reset()
        router.replace("/questions/{id}")
      }
    >
      <AnchoragePicker all={@all} chosen_id={anchorage}/>
      <fieldset class="chips">
        <legend>"About"</legend>
        for choice in Topic.all {
          <label class="chip-choice">
            <input
              type="radio"
              name="topic"
              value={choice}
              checked={@topic == choice}
              on.change={@topic = choice}
            />
            <Icon name={topic_icon(choice)}/>
            {choice.label}
          </label>
        }
      </fieldset>
      <div>
        <label>
          "Your question"
          <textarea name="text" placeholder={@topic.example} required></textarea>
        </label>
      </div>
      <div class="pair"><Field label="Arriving on (optional)" name="arriving" type="date"/></div>
      <footer><button class="primary"><Icon name={icons.send}/>"Send it"</button></footer>
    </form>
  </div>
}
