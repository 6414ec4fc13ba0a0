import calls { Edit }
import server/access_test { Customer }
import server/request_search
import server/scenarios { Reply, anonymous, move_clock }
import server/two_worlds
import ./answers
import ./helpers {
  add_bay, answer, ask_about, february, invited, joined, log_visit, merge, set_status, sign_as,
  signed_in, stay, thread_of,
}
import ./main { play }
import ./people
import ./questions
import ./trips { Stop, Trip }
import ./visits

// This fails if a skipper can see or change what's another's, or use what's only for moderators. It
// finds each export by itself. What's meant for everyone is listed here.
test "each route keeps users apart" with scenarios {
  set_time_limit(5m)
  access_test.run(play, set_up_users, [
    :shared("/_calls/account/join"),
    :shared("/_calls/reset/*"),
    :shared("/_calls/anchorages/*"),
    :shared_input("/_calls/visits/add", "anchorage_id"),
    :shared_input("/_calls/trips/add", "anchorage_id"),
    :shared_input("/_calls/questions/ask", "anchorage_id"),
    :shared("/_calls/questions/thread"),
    :shared("/_calls/board/open_counts"),
    :shared("/_calls/board/page"),
    :shared("/_calls/board/latest_word"),
    :shared_input("/_calls/answers/write", "question_id"),
  ])
}

// Each seed takes a quarter of a minute, so this names a few.
test "no request breaks a rule or makes the server panic" with scenarios {
  set_time_limit(5m)
  request_search.run(play, each(0, 1, 2, 3), set_up_users)
}

// The first test lets a `:shared` route send anything. Each of these plays a scene twice, changing
// only a secret, and fails if any route then sends an outsider something different.

test "not even an admin can tell that a skipper has logged a visit" with scenarios {
  set_time_limit(5m)
  two_worlds.run(play, worlds => {
    (ann, bo, admin) = (joined("ann"), joined("bo"), signed_in("admin"))
    chatham = add_bay(admin, "Chatham")
    _ = worlds.secretly(
      owner: ann,
      outsiders: [bo, admin, anonymous()],
      () => ann.post_call(Server.visits.add(chatham, stay(10, 12))),
    )
  })
}

test "an asker can't tell where or when a boat has been since" with scenarios {
  set_time_limit(5m)
  two_worlds.run(play, worlds => {
    (ann, bo, admin) = (joined("ann"), joined("bo"), signed_in("admin"))
    (chatham, clifton) = (add_bay(admin, "Chatham"), add_bay(admin, "Clifton"))
    for bay in [copy chatham, copy clifton] { log_visit(ann, bay, 1, 2) }
    answer(ann, ask_about(bo, chatham))
    _ = ask_about(bo, clifton)
    _ = worlds.secretly_either(
      owner: ann,
      outsiders: [bo, admin],
      () => ann.post_call(Server.visits.add(chatham, stay(10, 12))),
      () => ann.post_call(Server.visits.add(clifton, stay(20, 25))),
    )
  })
}

test "only a moderator can tell what a skipper's email address is" with scenarios {
  set_time_limit(5m)
  two_worlds.run(play, worlds => {
    (admin, (bo, _)) = (signed_in("admin"), invited("bo"))
    _ = worlds.secretly_either(
      owner: admin,
      outsiders: [bo, anonymous()],
      () => admin.post_call(Server.people.invite("Ann", "ann@example.com", :skipper)),
      () => admin.post_call(Server.people.invite("Ann", "amy@example.com", :skipper)),
    )
  })
}

// two_worlds hands the outsiders every word from the scene, including her password and her codes.
test "a question or an answer tells a skipper nothing of its writer's address" with scenarios {
  set_time_limit(5m)
  two_worlds.run(
    play,
    except: ["POST /_calls/account/sign_in", "POST /_calls/account/join"],
    worlds => {
      (admin, bo) = (signed_in("admin"), joined("bo"))
      chatham = add_bay(admin, "Chatham")
      _ = worlds.secretly_either(
        owner: admin,
        outsiders: [bo, anonymous()],
        () => ask_and_answer_as_ann("ann", chatham),
        () => ask_and_answer_as_ann("amy", chatham),
      )
    },
  )
}

fn ask_and_answer_as_ann(account: Str, anchorage_id: Str) -> Reply {
  ann = joined(account)
  sign_as(ann, "Ann", "")
  log_visit(ann, anchorage_id, 1, 2)
  id = ask_about(ann, anchorage_id)
  answer(ann, id)
  ann.post_call(Server.questions.thread(id))
}

// List what a lower role may use after `except`, so that a route that's added later is refused too.
const only_for_admins = """
  /_calls/people/* except /_calls/people/list /_calls/people/invite /_calls/people/withdraw
  /_calls/people/set_disabled
  """

// This is called for each of two users, on one server. If the test can't make an export work, it
// prints a line to add here, and a release waits for that.
fn set_up_users(name: Str) -> Customer {
  (user, signed_out, admin) = (joined(name), joined("old-{name}"), signed_in("admin"))
  expect signed_out.post("/_calls/sign_out", "").status() == 204
  ((clerk, _), (leaver, leaver_id)) =
    (invited("clerk-{name}", :moderator), invited("left-{name}", :moderator))

  // The test takes a user's name in a reply for a leak, so the shared bay isn't named for them.
  bay = add_bay(admin, "Bay {name.size}")
  log_visit(user, bay, 10, 12)
  stops = List.filled(2, Stop { anchorage_id: bay, nights: 1 })
  _ = user.send(Server.trips.add(Trip { first_day: february(3), stops }))
  _ = ask_about(user, bay)
  question_id = ask_about(user, bay)
  answer(user, question_id)
  answer_id = copy thread_of(user, question_id).answers[0].id
  _ = user.send(Server.answers.reword(question_id, answer_id, Edit.of("Calm.", "Flat calm.")))
  merge(admin, add_bay(admin, "Cove {name.size}"), bay)
  set_status(admin, bay, :listed)
  _ = ask_about(admin, bay)

  // A question can be moved on if it's a day old, and its bay has a fourth visitor.
  for visitor in [copy leaver, copy clerk, copy admin, joined("crew-{name}")] {
    log_visit(visitor, bay, 1, 2)
  }

  (moved_id, _) = (ask_about(user, bay), ask_about(user, bay))
  move_clock(24h)
  user.send(Server.questions.ask_next_boats(moved_id))
  Customer {
    people: [user],
    staff: [copy admin, copy clerk],  // They may see every user's data.
    staff_only: ["/_calls/people/*", "/_calls/moderation/*"],
    refused: [(signed_out, "/_calls/account/me"), (clerk, only_for_admins)],
    leavers: [(leaver, admin.new_call(Server.people.set_disabled(leaver_id, true)))],
  }
}
