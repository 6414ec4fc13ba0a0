// Proves what a skipper's queries and mail can't give away. Each function sends the same query to
// two states that differ in the others' logs, passes and moves, and compares the replies, or the
// refusals. Only two things may differ: which questions are in the user's inbox, and how many boats
// have their own question. Nothing calls this code.
import server/backend { Now, User }
import ../share/days
import ./account
import ./anchorages
import ./board
import ./inbox
import ./notices { Notice }
import ./questions { Thread }
import ./state { State }
import ./visits

type Outcome<T, E> = replied(T) | refused(E)

fn outcome<T, E>(f: fn() -> T fails E) -> Outcome<T, E> {
  :replied(f() catch failure { return :refused(failure) })
}

fn agree<T, E>(a: State, b: State, ask: fn(State) -> T fails E) -> ProofOnly<Bool> {
  (first, second) = (outcome(() => ask(a)), outcome(() => ask(b)))
  proof_only(identical(first, second))
}

// Add a case for each new query.
pub type Query =
  | me
  | anchorages
  | anchorage(Text)
  | board(board.Filter, Text?)
  | own_questions
  | latest_word(Text)
  | open_counts

pub fn a_query_tells_nothing(
  a: State,
  b: State,
  user: User,
  now: Now,
  query: Query,
) -> ProofOnly<Bool> fails nothing {
  proved require a.differs_only_in_secrets(b, user)
  claim result

  proof state.secrets_move_no_last_there(a, b, user)
  match query {
    :me => agree(a, b, db => account.me(user, db, now))
    :anchorages => agree(a, b, db => anchorages.list(user, db))
    :anchorage(id) => agree(a, b, db => anchorages.one(user, db, id))
    :board(filter, before) => agree(a, b, db => board.page(user, db, now, filter, before))
    :own_questions => agree(a, b, db => board.mine(user, db, now))
    :latest_word(id) => agree(a, b, db => board.latest_word(user, db, now, id))
    :open_counts => agree(a, b, db => board.open_counts(user, db, now))
  }
}

pub fn a_log_tells_nothing(a: State, b: State, user: User) -> ProofOnly<Bool> fails nothing {
  proved require a.differs_only_in_secrets(b, user)
  claim result

  (first, second) = (a.own_log(user), b.own_log(user))
  proof same_members_sorted(first.map(it => it.0), second.map(it => it.0), (x, y) => x < y)
  prove identical(first, second)
  agree(a, b, db => visits.mine(user, db))
}

pub fn a_last_known_visit_tells_nothing(a: State, b: State, user: User, id: Text) -> ProofOnly<Bool>
    fails nothing {
  proved require a.differs_only_in_secrets(b, user)
  claim result

  prove every name: Text {
    if a.last_known_visit(user, name) returns first
        and b.last_known_visit(user, name) returns second {
      first == second
    }
  } by {
    state.secrets_add_no_known_day(a, b, user, name)
  }

  agree(a, b, db => (anchorages.dated_list(user, db), anchorages.last_known_visit(user, db, id)))
}

pub fn a_thread_tells_only_its_askers_count(
  a: State,
  b: State,
  user: User,
  now: Now,
  id: Text,
) -> ProofOnly<Bool> fails nothing {
  proved require a.differs_only_in_secrets(b, user)
  claim result

  proof state.secrets_move_no_last_there(a, b, user)
  if a.questions.get(id)?.asker_id != user.id {
    return agree(a, b, db => questions.thread(user, db, now, id))
  }

  agree(a, b, db => Thread { ..questions.thread(user, db, now, id), boats_asked: none })
}

pub fn an_inbox_tells_only_its_questions(
  a: State,
  b: State,
  user: User,
  now: Now,
) -> ProofOnly<Bool> fails nothing {
  proved require a.differs_only_in_secrets(b, user)
  claim result

  today = days.today(now)
  if a.inbox(user, today) != b.inbox(user, today) { return proof_only(true) }
  proof state.secrets_move_no_last_there(a, b, user)
  prove every id in a.inbox(user, today) {
    if inbox.waiting(a, user, id, today) returns first
        and inbox.waiting(b, user, id, today) returns second {
      identical(first, second)
    }
  }

  agree(a, b, db => (inbox.list(user, db, now), inbox.count(user, db, now)))
}

// This covers both a question's mail and an answer's.
pub fn a_letter_tells_nothing(
  a: State,
  b: State,
  user: User,
  now: Now,
  notice: Notice,
) -> ProofOnly<Bool> fails nothing {
  proved require a.differs_only_in_secrets(b, user) and notice.skipper_id == user.id
  claim result

  agree(a, b, db => notices.letter_for(db, notice, now))
}
