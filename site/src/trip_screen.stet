// The form that logs a whole trip.
import drafts
import editing { Draft }
import icons { Icon }
import locale
import router
import time { Date }
import widgets/toasts
import ../../share/stops { max_stops }
import ../../src/anchorages { ListedAnchorage }
import ../../src/trips { LoggedTrip, Stop, Trip }
import ./anchorage_picker { DraftAnchoragePicker, SuggestIt }
import ./layout { Field, Shell }

// The form's own Stop and Trip. A row needs a key, and a picker needs an optional.
data StopRow { key id: Int, anchorage_id: Text?, nights: Int = 1 }
data TripForm { first_day: Date, stops: List<StopRow> }

view TripScreen() at "/log/trip" in Shell {
  live all = await Server.anchorages.list()
  var draft = Draft<TripForm>.blank().preset((edit new) => new.stops.add().id.set(0))
  live stays = stays_of(@draft)

  <title>"Log a trip"</title>
  <div class="reading stack">
    <hgroup>
      <h1>"Log a trip"</h1>
      <p>"Each stop becomes a visit in your log. Give a lunch stop 0 nights."</p>
    </hgroup>
    <form
      class="card trip"
      edits={edit @draft}
      key="trip"
      on.submit={
        logged = await send(form)
        form.reset()
        toasts.show(summary(logged), kind: :success, duration: 10s)
        router.replace("/inbox")
      }
    >
      <div class="pair">
        <Field label="Arrived at stop 1" type="date" value={edit @draft.first_day} required/>
      </div>
      for i, _stop in @draft.stops {
        // allow(old-index): A stop only moves when Remove is pressed, by when a pick has been stored.
        <StopFields stop={edit @draft.stops[i]} number={i + 1} stay={@stays.get(i)} all={@all}>
          <button
            type="button"
            class="ghost icon end"
            aria-label="Remove stop {i + 1}"
            disabled={@draft.stops.size == 1}
            on.click={_ = @draft.stops.remove(i)}
          >
            <Icon name={icons.x}/>
          </button>
        </StopFields>
      }
      <div class="row">
        <button
          type="button"
          disabled={@draft.stops.size >= max_stops}
          on.click={@draft.stops.add().id.set(1 + Random.below(1 << 50))}
        >
          <Icon name={icons.plus}/>"Add a stop"
        </button>
        <SuggestIt/>
      </div>
      <drafts.Autosave name="trip"/>
      <footer>
        <button
          type="button"
          on.click={
            form.reset()
            router.push("/log")
          }
        >
          "Cancel"
        </button>
        <button class="primary">"Add to my log"</button>
      </footer>
    </form>
  </div>
}

// `children` is its button.
view StopFields(
  edit stop: Draft<StopRow>,
  number: Int,
  stay: (Date, Date)?,
  all: List<ListedAnchorage>,
  children: view(),
) {
  <div class="stop" role="group" aria-label="Stop {number}">
    <div class="row">
      <strong>"Stop {number}"</strong>
      <span class="muted stay">
        if stay is some((arrived, departed)) { {stay_text(arrived, departed)} }
      </span>
      children()
    </div>
    <DraftAnchoragePicker id={edit @stop.anchorage_id} all={all}/>
    <Field label="Nights" inputmode="numeric" value={edit @stop.nights} required/>
  </div>
}

// Each stop's first and last days, as far as they follow from what's been typed.
fn stays_of(draft: Draft<TripForm>) -> List<(Date, Date)> {
  var stays = List<(Date, Date)>()
  var arrived = draft.first_day.value() else return []
  for stop in draft.stops {
    nights = stop.nights.value() else break
    if nights < 0 { break }
    departed = arrived.plus_days(nights) else break
    stays.push((arrived, departed))
    arrived = departed
  }

  stays
}

fn stay_text(arrived: Date, departed: Date) -> Text {
  if arrived == departed { return locale.date(departed) }
  from = locale.date(arrived, if arrived.year == departed.year { :month_and_day } else { :medium })
  "{from} – {locale.date(departed)}"
}

fn send(typed: TripForm) -> LoggedTrip {
  chosen = typed.stops.map(row => {
    Stop { anchorage_id: row.anchorage_id else panic("the field is required"), nights: row.nights }
  })

  await Server.trips.add(Trip { first_day: typed.first_day, stops: chosen })
}

fn summary(logged: LoggedTrip) -> Text {
  questions: Text = match logged.question_count {
    0 => "No questions in your inbox are"
    1 => "1 question in your inbox is"
    count => "{count} questions in your inbox are"
  }

  "{logged.visit_count.with_noun("visit", "visits")} logged. {questions} about this trip's anchorages."
}
