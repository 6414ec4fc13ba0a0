// Who may see and do what. Queries and mutations ask these functions, and don't test the user
// themselves.
part of state

pub fn is_moderator(user: User) -> Bool { user.role >= Role.moderator.rank() }

// ## Skippers
// Every skipper may see the others' names and boats, but not their email addresses.

pub fn State.skipper(self, id: Str) -> Skipper {
  @skippers.get(id) else panic("every account has a profile")
}

// ## Anchorages
// Every skipper may read them all.

pub fn State.anchorage(self, id: Str) -> Anchorage {
  @anchorages.get(id) else fail calls.not_found("There's no such anchorage.")
}

// Returns the id to file a new visit or question under.
pub fn State.anchorage_to_use(self, id: Str) -> Text {
  anchorage = @anchorage(id)
  if anchorage.standing is :retired { fail calls.invalid("{anchorage.name} has been retired.") }
  id
}

const max_suggestions = 10

// The standing of an anchorage that `user` adds. A skipper's is only a suggestion.
pub fn State.standing_to_add(self, user: User) -> Standing {
  if is_moderator(user) { return :listed }
  if @anchorages.count_by(it => it.suggester, user.id) >= max_suggestions {
    fail calls.forbidden("You have ten suggestions waiting. A moderator has to check those first.")
  }

  :suggested(user.id)
}

// ## Logs
// Only its skipper may read or change a log. Moderators and admins are no exception.

// Returns none if the visit is someone else's.
pub fn open_visit(user: User, stored: Private<Visit>) -> read Visit? {
  from stored

  claim (result is not none) == (stored.owner == user.id)

  stored.read(private_rows.read_as(user.id))
}

// The user's visits, by id.
pub fn State.own_log(self, user: User) -> Map<Text, Visit> {
  var log = Map<Text, Visit>()
  for row in @visits.all().under(user.id) {
    stored = row.value()
    if open_visit(user, stored) is some(visit) { log[row.key().1] = visit }
  }

  log
}

pub fn State.own_visit(self, user: User, id: Str) -> Visit {
  if @visits.get((user.id, id)) is some(stored) and open_visit(user, stored) is some(visit) {
    return visit
  }

  fail calls.not_found("That visit is no longer in your log.")
}

pub fn State.save_visit(edit self, user: User, id: Str, take visit: Visit) {
  @visits.put((user.id, id), Private(user.id, visit))
}

pub fn State.remove_visit(edit self, user: User, id: Str) { @visits.remove((user.id, id)) }
