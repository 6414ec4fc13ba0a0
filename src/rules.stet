// The rules that every change has to follow, whichever mutation, job or sign-up made it. If one is
// broken, nothing is saved. state.tests breaks each of them on purpose.
part of state

pub State is saved_state.Stored {
  keeps_members = true
  keeps_jobs = true
  staff_role = Role.moderator.rank()  // The lowest rank for an export that takes `Staff`.

  fn rules(before: State, after: State, edit tx: saved_state.Tx) {
    // A new table won't compile until it's listed here.
    State { skippers, anchorages, questions, answers, visits, passes } = after
    by_moderator = tx.role >= Role.moderator.rank()

    only_own_profile = skippers.all_changes(before.skippers, (id, _, _) => id == tx.user_id)
    tx.guard_rule("only a moderator can change another's profile", by_moderator or only_own_profile)

    only_suggests = anchorages.all_changes(before.anchorages, (_, was, now) => {
      was is none and now?.standing == Standing.suggested(tx.user_id)
    })

    tx.guard_rule("only a moderator keeps the anchorages", by_moderator or only_suggests)

    only_own_log = visits.all_changes(before.visits, (key, _, now) => {
      key.0 == tx.user_id and (now?.owner else tx.user_id) == tx.user_id
    })

    tx.guard_rule("only its skipper can change a log", only_own_log)

    reader = private_rows.read_as(tx.user_id)
    has_happened = visits.all_changes(before.visits, (_, _, now) => {
      stored = now else return true
      stored.read(reader) is some(visit)
        and visit.departed <= days.today(tx.now)
        and anchorages.has(visit.anchorage_id)
    })

    tx.guard_rule("a visit is to a known anchorage, on days that have come", has_happened)

    only_own_questions = questions.all_changes(before.questions, (_, was, now) => match (was, now) {
      (_, some(question)) => question.asker_id == tx.user_id
      (some(question), none) => question.asker_id == tx.user_id or by_moderator
      (none, none) => true
    })

    tx.guard_rule("a question is its asker's, though a moderator can remove it", only_own_questions)

    only_settled = questions.all_changes(before.questions, (_, was, now) => {
      (some(asked), some(question)) = (was, now) else return true
      question == Question { ..asked, is_settled: true }
    })

    tx.guard_rule("a question never changes, except to be settled", only_settled)

    only_own_answers = answers.all_changes(before.answers, (_, was, now) => match (was, now) {
      (_, some(answer)) => answer.writer_id == tx.user_id
      (some(answer), none) => answer.writer_id == tx.user_id or by_moderator
      (none, none) => true
    })

    tx.guard_rule("an answer is its writer's, though a moderator can remove it", only_own_answers)

    stamped_from_log = answers.all_changes(before.answers, (key, was, now) => {
      (none, some(answer)) = (was, now) else return true
      before.questions.get(key.0) is some(question)
        and before.last_there(reader, question.anchorage_id) == answer.last_there
    })

    tx.guard_rule("a new answer is stamped with its writer's last visit", stamped_from_log)

    stamps_stay = answers.all_changes(before.answers, (_, was, now) => {
      (some(written), some(answer)) = (was, now) else return true
      answer.last_there == written.last_there and answer.writer_id == written.writer_id
    })

    tx.guard_rule("an answer keeps its stamp and its writer", stamps_stay)

    only_own_passes = passes.all_changes(before.passes, (key, _, now) => {
      if now is none { not questions.has(key.0) } else { key.1 == tx.user_id }
    })

    tx.guard_rule("a pass is its skipper's, and lasts as long as its question", only_own_passes)
  }

  fn invariants(before: State, after: State, edit checks: saved_state.Checks) {
    State { anchorages, questions, answers, .. } = after

    none_removed = anchorages.all_changes(before.anchorages, (_, _, now) => now is not none)
    checks.guard_rule("an anchorage is never removed", none_removed)

    // This can be broken from either end, so it's tested at both.
    is_one_step = anchorages.all_changes(before.anchorages, (id, _, now) => {
      some(:merged(kept_id)) = now?.standing else return true
      anchorages.get(kept_id) is some(kept)
        and kept.standing is not :merged(_)
        and anchorages.count_by(it => it.merged_into, id) == 0
    })

    checks.guard_rule("a merged name leads straight to an anchorage that was kept", is_one_step)

    has_anchorage =
      questions.all_new_values(before.questions, it => it.anchorage_id, id => anchorages.has(id))
    checks.guard_rule("a question is about a known anchorage", has_anchorage)

    none_left_behind = questions.all_changes(before.questions, (id, _, _) => {
      questions.has(id) or answers.count_under(id) == 0
    })

    checks.guard_rule("a question's answers are removed with it", none_left_behind)
  }
}
