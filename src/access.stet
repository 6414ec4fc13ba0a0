// Who may see and do what. Queries and mutations ask these functions, and don't test the user
// themselves.
part of state

pub fn is_moderator(user: User) -> Bool { user.role >= Role.moderator.rank() }

// ## Skippers
// Every skipper may see the others' names and boats, but not their email addresses.

pub fn State.skipper(self, id: Str) -> Skipper {
  @skippers.get(id) else panic("every account has a profile")
}

// ## Anchorages
// Every skipper may read them all.

pub fn State.anchorage(self, id: Str) -> Anchorage {
  @anchorages.get(id) else fail calls.not_found("There's no such anchorage.")
}

const max_suggestions = 10

// The standing of an anchorage that `user` adds. A skipper's is only a suggestion.
pub fn State.standing_to_add(self, user: User) -> Standing {
  if is_moderator(user) { return :listed }
  if @anchorages.count_by(it => it.suggester, user.id) >= max_suggestions {
    fail calls.forbidden("You have ten suggestions waiting. A moderator has to check those first.")
  }

  :suggested(user.id)
}
