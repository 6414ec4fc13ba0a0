// Compares the routing and the stamps with a slow, plain model, on generated histories. The model
// has no indexes or merged ids: a merge just rewrites its visits.
import ./helpers { february, merge }

type Who = Int where 0 <= it <= 5
type Bay = Int where 0 <= it <= 2
type Day = Int where 1 <= it <= 6

type Step = visit(Who, Bay, Day) | merge(Bay, Bay) | pass(Who, Day) | old_pass(Who) | disable(Who)

data ModelVisit { who: Who, bay: Bay, day: Day }

// `homes` has the bay that each name now stands for. Skipper 0 has asked about bay 0.
data Model {
  visits: List<ModelVisit> = [],
  homes: List<Bay> = [0, 1, 2],
  passed_through: List<Int> = [0, 0, 0, 0, 0, 0],  // the last day that each skipper's pass covers
}

fn Model.apply(edit self, step: Step) {
  match step {
    :visit(who, bay, day) => @visits.push(ModelVisit { who, bay: @homes[bay], day })
    :pass(who, day) => @passed_through[who] = day
    :old_pass(who) => @passed_through[who] = 28
    :disable(_) => {}
    :merge(duplicate, kept) => {
      (gone, home) = (copy @homes[duplicate], copy @homes[kept])
      for edit bay in @homes {
        if bay == gone { bay = home }
      }

      for edit visit in @visits {
        if visit.bay == gone { visit.bay = home }
      }
    }
  }
}

fn Model.recipients(self) -> List<Text> {
  var asked = List<Who>()
  for day in reverse 1..=6 {
    for visit in reverse @visits {
      can_ask = visit.who != 0 and day > @passed_through[visit.who] and not asked.has(visit.who)
      if visit.day == day and visit.bay == @homes[0] and can_ask { asked.push(visit.who) }
    }
  }

  asked.truncate(3)
  asked.map(who => "{who}")
}

fn Model.last_there(self, who: Who) -> Date? {
  there = @visits.filter(visit => visit.who == who and visit.bay == @homes[0])
  february(try there.map(visit => visit.day).max())
}

fn first_state() -> State {
  var db = State {}
  for who in 0..=5 { db.skippers.insert("{who}", Skipper { name: "Someone" }) }
  for bay in 0..=2 {
    anchorage = Anchorage { name: "Bay", island: Island.all[bay], about: "", standing: :listed }
    db.anchorages.insert("{bay}", anchorage)
  }

  asked_at = february(7).start_of_day()
  question = Question {
    asker_id: "0",
    anchorage_id: "0",
    topic: :swell,
    text: "?",
    asked_at,
    arriving: none,
  }

  db.questions.insert("q", question)
  db
}

fn apply(edit db: State, number: Int, step: Step) {
  match step {
    :visit(who, bay, day) => {
      visit = Visit { anchorage_id: "{bay}", arrived: february(1), departed: february(day) }
      db.visits.insert(("{who}", number.zero_pad(6)), Private("{who}", visit))
    }
    :pass(who, day) =>
      db.passes.put(("q", "{who}"), Pass { at: Moment.epoch(), last_there: february(day) })
    :old_pass(who) => db.passes.put(("q", "{who}"), Pass.upgrade(Moment.epoch()))
    :disable(who) => db.skippers.put("{who}", Skipper { name: "Someone", is_disabled: true })
    :merge(duplicate, kept) => {
      (duplicate_id, kept_id) = (db.kept_id("{duplicate}"), db.kept_id("{kept}"))
      if duplicate_id != kept_id { db.merge(duplicate_id, kept_id) }
    }
  }
}

// Visits come first as well, so that most histories have more than three visitors to choose from.
test "who is asked, and each stamp, match the model" (
  visits: List<(Who, Bay, Day)>,
  more: List<Step>,
) {
  var db = first_state(), model = Model {}
  for number, step in visits.map(((who, bay, day)) => Step.visit(who, bay, day)) + more {
    apply(edit db, number, step)
    model.apply(step)
    expect db.recipients("q", february(7)).map(key => key.0) == model.recipients()
    for who in 0..=5 {
      expect db.last_there(private_rows.read_as("{who}"), "0") == model.last_there(who)
    }
  }
}
