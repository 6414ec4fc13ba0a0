// The helpers for tests that play generated steps. `App` takes each step through the exports and
// the rules, with no server or page, which is far quicker than a scene.
import calls { Edit, Seen }
import server/backend { Tx, User }
import server/saved_state
import ../share/days
import ../share/islands { Island }
import ./answers
import ./helpers { answer, february, merge, stay }
import ./inbox
import ./questions
import ./roles { Role }
import ./state { Anchorage, AnchorageName, Skipper, State }
import ./trips { Stop, Trip }
import ./visits

// ## Steps

pub type Who = Int where 0 <= it <= 5
pub type Bay = Int where 0 <= it <= 2
pub type Day = Int where 1 <= it <= 6

// Picks one of the questions, or one of a skipper's visits, counting round from the first.
pub type Which = Int where 0 <= it <= 3

// These keep a trip of three stops within the six days.
pub type FirstDay = Int where 1 <= it <= 3
pub type Nights = Int where 0 <= it <= 1

pub type Step =
  | visit(Who, Bay, Day)
  | trip(Who, FirstDay, [(Bay, Nights); 3])
  | change_visit(Who, Which, Day)
  | remove_visit(Who, Which)
  | ask(Who, Bay)
  | answer(Who, Which)
  | remove_answer(Who, Which)
  | pass(Who, Which)
  | move_on(Who, Which)
  | move_own_on(Which)
  | settle(Which)
  | merge(Bay, Bay)
  | set_disabled(Who, Bool)
  | wait_a_day
  | wait_a_week

// Most questions then have more than three visitors to choose from, under several names.
pub fn opening(days_left: [Day; 9]) -> List<Step> {
  places: [(Who, Bay)] = [(1, 0), (2, 0), (3, 0), (4, 0), (5, 0), (0, 1), (1, 1), (2, 1), (5, 2)]
  List.filled_by(9, i => Step.visit(places[i].0, places[i].1, days_left[i]))
    + [Step.ask(0, 0), :ask(3, 1)]
}

// ## The app
// A skipper's id and name are their number, and so is a bay's id.

pub const bay_names: List<AnchorageName> = ["Chatham", "Saline", "Clifton"]

pub data App { db: State, now: backend.Now }

pub fn App.new() -> App {
  var db = state.empty_state()
  for who in 0..=5 { db.skippers.insert("{who}", Skipper { name: "{who}" }) }
  for bay in 0..=2 {
    (name, island) = (bay_names[bay], Island.all[bay])
    db.anchorages.insert("{bay}", Anchorage { name, island, about: "", standing: :listed })
  }

  App { db, now: february(7).start_of_day() + 12h }
}

pub fn user(who: Who) -> User { backend.fake_user("{who}") }

pub fn App.question_ids(self) -> List<Text> { @db.questions.all().keys() }

// Returns whether the step was allowed. It fails the test if a rule is broken.
pub fn App.apply(edit self, step: Step) -> Bool {
  @now += match step {
    :wait_a_day => 24h
    :wait_a_week => 24h * 7
    else => 1s
  }

  var after = copy @db, tx = @tx_for(step)
  is_done = @make_change(edit after, edit tx, step) catch calls.CallError(_) { false }
  if not is_done { return false }

  saved_state.run_rules(@db, after, edit tx)
  expect tx.broken_rule is none
  @db = after
  true
}

fn App.tx_for(self, step: Step) -> Tx {
  match step {
    :visit(who, _, _)
      | :trip(who, _, _)
      | :change_visit(who, _, _)
      | :remove_visit(who, _)
      | :ask(who, _)
      | :answer(who, _)
      | :remove_answer(who, _)
      | :pass(who, _)
      | :move_on(who, _) => saved_state.fake_tx("{who}", @now)
    :settle(which) | :move_own_on(which) => saved_state.fake_tx(@question(which).1.asker_id, @now)
    :merge(_, _) | :set_disabled(_, _) | :wait_a_day | :wait_a_week =>
      saved_state.fake_tx("mo", @now, Role.moderator.rank())
  }
}

fn App.question(self, which: Which) -> (Text, state.Question) {
  copy @db.questions.all().to_list()[which % @db.questions.size()]
}

fn App.visit(self, who: Who, which: Which) -> visits.LoggedVisit? {
  log = visits.mine(user(who), @db).sorted_by(it => it.id[..])
  if log.is_empty() { none } else { copy log[which % log.size] }
}

// A test can't make a `Staff`, so a moderator's steps go straight to the State. Scenes test their
// exports. This returns false if there was nothing to act on.
fn App.make_change(self, edit db: State, edit tx: Tx, step: Step) -> Bool {
  me = backend.fake_user(tx.user_id)
  match step {
    :visit(_, bay, day) => visits.add(me, edit db, edit tx, "{bay}", stay(1, day))
    :trip(_, first_day, route) => {
      stops = route.map(((bay, nights)) => Stop { anchorage_id: "{bay}", nights })
      _ = trips.add(me, edit db, edit tx, Trip { first_day: february(first_day), stops })
    }
    :change_visit(who, which, day) => {
      visit = @visit(who, which) else return false
      _ = visits.change(me, edit db, edit tx, visit.id, Edit.of(visit.dates, stay(1, day)))
    }
    :remove_visit(who, which) => {
      visit = @visit(who, which) else return false
      visits.remove(me, edit db, visit.id, Seen.of(visit.dates))
    }
    :ask(_, bay) => _ = questions.ask(me, edit db, edit tx, "{bay}", :swell, "Rolly?", none)
    :answer(_, which) => {
      id = @question(which).0
      stamp = questions.thread(me, db, @now, id).my_last_there else days.today(@now)
      answers.write(me, edit db, edit tx, id, Seen.of(stamp), "Calm.")
    }
    :remove_answer(_, which) => {
      id = @question(which).0
      own = questions.thread(me, db, @now, id).answers.filter(it => it.may_remove)
      oldest = own.min_by(it => it.written_at) else return false
      answers.remove(me, edit db, id, oldest.id, Seen.of(oldest.text))
    }
    :pass(_, which) => inbox.pass(me, edit db, edit tx, @question(which).0)
    :move_on(_, which) | :move_own_on(which) =>
      questions.ask_next_boats(me, edit db, edit tx, @question(which).0)
    :settle(which) => questions.settle(me, edit db, @question(which).0)
    :merge(duplicate, kept) => {
      (duplicate_id, kept_id) = (db.kept_id("{duplicate}"), db.kept_id("{kept}"))
      if duplicate_id == kept_id { return false }
      db.merge(duplicate_id, kept_id)
    }
    :set_disabled(who, is_disabled) =>
      db.skippers.put("{who}", Skipper { name: "{who}", is_disabled })
    :wait_a_day | :wait_a_week => {}
  }

  true
}
