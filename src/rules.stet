// The rules that every change has to follow, whichever mutation, job or sign-up made it. If one is
// broken, nothing is saved. Each `proved require` also has `stet prove` show that no mutation could
// break that rule, and state.tests breaks each of them on purpose.
part of state

pub State is saved_state.Stored {
  keeps_members = true
  keeps_jobs = true
  staff_role = Role.moderator.rank()  // The lowest rank for an export that takes `Staff`.

  fn rules(before: State, after: State, edit tx: saved_state.Tx) {
    // A new table won't compile until it's listed here. Give it a rule.
    State {
      skippers,
      anchorages: _,
      questions: _,
      answers: _,
      tallies: _,
      visits: _,
      passes: _,
      moves: _,
    } = after

    by_moderator = tx.role >= Role.moderator.rank()
    reader = private_rows.read_as(tx.user_id)

    tx.guard_rule(
      "only a moderator can change another's profile",
      by_moderator or skippers.all_changes(before.skippers, (id, _, _) => id == tx.user_id),
    )

    kept_signatures = tx.keeps_rule(
      "nobody takes another's signature",
      takes_no_signature(before, after, tx.user_id, by_moderator),
    )
    proved require kept_signatures

    kept_list = tx.keeps_rule(
      "only a moderator keeps the anchorages",
      by_moderator or only_suggests(before, after, tx.user_id),
    )
    proved require kept_list

    kept_merges =
      tx.keeps_rule("a merged name stays with its anchorage", merged_names_stay(before, after))
    proved require kept_merges

    kept_through_merge = tx.keeps_rule("a merge loses nothing", merges_lose_nothing(before, after))
    proved require kept_through_merge

    kept_logs =
      tx.keeps_rule("only its skipper can change a log", only_own_log(before, after, tx.user_id))
    proved require kept_logs

    kept_visits = tx.keeps_rule(
      "a visit is to a known anchorage, on days that have come",
      visits_have_happened(before, after, reader, days.today(tx.now)),
    )
    proved require kept_visits

    kept_askers = tx.keeps_rule(
      "a question is its asker's, though a moderator can remove it",
      only_own_questions(before, after, tx.user_id, by_moderator),
    )
    proved require kept_askers

    kept_questions =
      tx.keeps_rule("a question never changes, except to be settled", only_settles(before, after))
    proved require kept_questions

    kept_passes = tx.keeps_rule(
      "a pass is its skipper's or part of a move, and lasts as long as its question",
      passes_are_own_or_moves(before, after, tx.user_id, days.today(tx.now)),
    )
    proved require kept_passes

    kept_moves = tx.keeps_rule(
      "only its asker moves a question on, once in 24 hours at most",
      only_daily_moves(before, after, tx.user_id, tx.now),
    )
    proved require kept_moves

    kept_writers = tx.keeps_rule(
      "an answer is its writer's, though a moderator can remove it",
      only_own_answers(before, after, tx.user_id, by_moderator),
    )
    proved require kept_writers

    kept_new_stamps = tx.keeps_rule(
      "a new answer is stamped with its writer's last visit",
      stamps_come_from_log(before, after, reader),
    )
    proved require kept_new_stamps

    kept_old_stamps =
      tx.keeps_rule("an answer keeps its stamp and its writer", stamps_stay(before, after))
    proved require kept_old_stamps

    kept_old_words =
      tx.keeps_rule("a new answer replaces no other", new_answers_replace_none(before, after))
    proved require kept_old_words

    kept_tallies = tx.keeps_rule(
      "every post counts toward its skipper's limit for the day",
      posts_are_counted(before, after, tx.user_id, days.today(tx.now)),
    )
    proved require kept_tallies

    // A proof doesn't know that `tx.new_id` sorts after earlier ids.
    tx.guard_rule("a new answer's id is its thread's last", new_answers_go_last(before, after))
  }

  fn invariants(before: State, after: State, edit checks: saved_state.Checks) {
    State { anchorages, questions, answers, .. } = after

    none_removed = anchorages.all_changes(before.anchorages, (_, _, now) => now is not none)
    kept_anchorages = checks.keeps_rule("an anchorage is never removed", none_removed)
    proved require kept_anchorages

    are_one_step = merges_are_one_step(before, after)
    checks.guard_rule("a merged name leads straight to an anchorage that was kept", are_one_step)

    // These two are steps toward the last line, whose proof for a start isn't found in one go.
    proved require if checks.have_passed() { are_one_step }
    proved require if before.has_direct_merges() and are_one_step and checks.have_passed() {
      after.has_direct_merges()
    }

    are_known =
      questions.all_new_values(before.questions, it => it.anchorage_id, id => anchorages.has(id))
    kept_places = checks.keeps_rule("a question is about a known anchorage", are_known)
    proved require kept_places

    none_left_behind = questions.all_changes(before.questions, (id, _, _) => {
      questions.has(id) or answers.count_under(id) == 0
    })

    kept_threads = checks.keeps_rule("a question's answers are removed with it", none_left_behind)
    proved require kept_threads

    proved require if before.has_direct_merges() and checks.have_passed() {
      after.has_direct_merges()
    }
  }
}

// ## Skippers
// In each of these, `was` is none for a row that's being added, and `now` for one that's removed.

// This lets off an invitation, which may be sent again under another name, and a new admin.
fn takes_no_signature(before: State, after: State, user_id: Str, by_moderator: Bool) -> Bool {
  after.skippers.all_changes(before.skippers, (id, was, now) => {
    skipper = now else return true
    if by_moderator and (id != user_id or was is none) { return true }
    key = skipper.signature_key()
    was?.signature_key() == key or not before.is_signature_taken(key)
  })
}

// ## Anchorages

fn only_suggests(before: State, after: State, user_id: Str) -> Bool {
  after.anchorages.all_changes(before.anchorages, (_, was, now) => {
    was is none and now?.standing == Standing.suggested(user_id)
  })
}

// This can be broken from either end, so it's tested at both.
fn merges_are_one_step(before: State, after: State) -> Bool {
  State { anchorages, .. } = after
  lead_to_kept = anchorages.all_new_values(
    before.anchorages,
    it => it.standing,
    standing => {
      :merged(kept_id) = standing else return true
      anchorages.get(kept_id) is some(kept) and kept.standing is not :merged(_)
    },
  )

  none_lead_to_merged = anchorages.all_changes(before.anchorages, (id, _, now) => {
    now?.standing is not some(:merged(_)) or anchorages.count_by(it => it.merged_into, id) == 0
  })

  lead_to_kept and none_lead_to_merged
}

// It's never listed again or renamed, and only moves to follow its anchorage into another merge.
fn merged_names_stay(before: State, after: State) -> Bool {
  after.anchorages.all_changes(before.anchorages, (_, was, now) => {
    name = was else return true
    :merged(into) = name.standing else return true
    followed = if after.anchorages.get(into)?.standing is some(:merged(next)) { next } else { into }
    now == Anchorage { ..name, standing: :merged(followed) }
  })
}

// A moderator may remove questions and answers, but not in the change that merges a name.
fn merges_lose_nothing(before: State, after: State) -> Bool {
  merges_nothing = after.anchorages.all_changes(before.anchorages, (_, _, now) => {
    now?.standing is not some(:merged(_))
  })

  merges_nothing
    or (after.visits.all_old_rows(before.visits, _ => false)
      and after.questions.all_old_rows(before.questions, _ => false)
      and after.answers.all_old_rows(before.answers, _ => false)
      and after.passes.all_old_rows(before.passes, _ => false))
}

// ## Logs

fn only_own_log(before: State, after: State, user_id: Str) -> Bool {
  after.visits.all_changes(before.visits, (key, _, now) => {
    key.0 == user_id and (now is none or now?.owner == user_id)
  })
}

fn visits_have_happened(before: State, after: State, reader: Reader, today: Date) -> Bool {
  after.visits.all_changes(before.visits, (_, was, now) => {
    stored = now else return true
    visit = stored.read(reader) else return false
    is_same_place =
      was is some(earlier) and earlier.read(reader)?.anchorage_id == visit.anchorage_id
    visit.departed <= today and (is_same_place or after.anchorages.has(visit.anchorage_id))
  })
}

// ## Questions

fn only_own_questions(before: State, after: State, user_id: Str, by_moderator: Bool) -> Bool {
  after.questions.all_changes(before.questions, (_, was, now) => {
    if now is some(question) { return question.asker_id == user_id }
    by_moderator or was?.asker_id == user_id
  })
}

fn only_settles(before: State, after: State) -> Bool {
  after.questions.all_changes(before.questions, (_, was, now) => {
    (some(asked), some(question)) = (was, now) else return true
    question == Question { ..asked, is_settled: true }
  })
}

fn passes_are_own_or_moves(before: State, after: State, user_id: Str, today: Date) -> Bool {
  after.passes.all_changes(before.passes, (key, _, now) => {
    pass = now else return not after.questions.has(key.0)
    day = pass.last_there else return false
    is_move = after.moves.get(key.0) is some(at) and before.moves.get(key.0) != at
    (key.1 == user_id or is_move) and could_pass(before, key.1, key.0, day, today)
  })
}

// A pass is only for someone whose inbox the question was in, and holds their last day there.
fn could_pass(db: State, skipper_id: Text, question_id: Str, day: Date, today: Date) -> Bool {
  claim if result and db.has_direct_merges() {
    db.is_due(skipper_id, question_id, today, wins_ties: true)
      and db.was_last_there(skipper_id, question_id, day)
  }

  db.waiting_visits(question_id, today).any(key => key.0 == skipper_id and db.day_left(key) == day)
}

fn only_daily_moves(before: State, after: State, user_id: Str, time: Moment) -> Bool {
  after.moves.all_changes(before.moves, (id, was, now) => {
    if now is none { return not after.questions.has(id) }
    question = before.questions.get(id) else return false
    question.asker_id == user_id and now == time and time - (was else question.asked_at) >= 24h
  })
}

// ## Answers

fn only_own_answers(before: State, after: State, user_id: Str, by_moderator: Bool) -> Bool {
  after.answers.all_changes(before.answers, (_, was, now) => {
    if now is some(answer) { return answer.writer_id == user_id }
    by_moderator or was?.writer_id == user_id
  })
}

fn stamps_come_from_log(before: State, after: State, reader: Reader) -> Bool {
  after.answers.all_changes(before.answers, (key, was, now) => {
    (none, some(answer)) = (was, now) else return true
    before.questions.get(key.0) is some(question)
      and before.last_there(reader, question.anchorage_id) == answer.last_there
  })
}

fn stamps_stay(before: State, after: State) -> Bool {
  after.answers.all_changes(before.answers, (_, was, now) => {
    (some(written), some(answer)) = (was, now) else return true
    answer.last_there == written.last_there
      and answer.writer_id == written.writer_id
      and answer.written_at == written.written_at
  })
}

// Otherwise old words could be given a new stamp, by moving them to a new row.
fn new_answers_replace_none(before: State, after: State) -> Bool {
  after.answers.all_changes(before.answers, (_, was, _) => was is not none)
    or after.answers.all_old_rows(before.answers, _ => false)
}

fn new_answers_go_last(before: State, after: State) -> Bool {
  after.answers.all_changes(before.answers, (key, was, _) => {
    was is not none or before.answers.all().under(key.0).from(key).count() == 0
  })
}

// ## Posts

// A change that posts raises the user's own tally, within the limit, and nothing lowers one.
fn posts_are_counted(before: State, after: State, user_id: Str, today: Date) -> Bool {
  posts_nothing = after.questions.all_changes(before.questions, (_, was, _) => was is not none)
    and after.answers.all_changes(before.answers, (_, was, _) => was is not none)

  is_counted = before.posts_on(user_id, today) < after.posts_on(user_id, today) <= max_posts_a_day
  (posts_nothing or is_counted)
    and after.tallies.all_changes(before.tallies, (id, _, _) => id == user_id and is_counted)
}
