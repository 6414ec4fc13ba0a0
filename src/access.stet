// Who may see and do what. Queries and mutations ask these functions, and don't test the user
// themselves.
part of state

// ## Skippers
// Every skipper may see the others' names and boats, but not their email addresses.

pub fn State.skipper(self, id: Str) -> Skipper {
  @skippers.get(id) else panic("every account has a profile")
}

// ## Anchorages
// Every skipper may read them all.

pub fn State.anchorage(self, id: Str) -> Anchorage {
  @anchorages.get(id) else fail calls.not_found("There's no such anchorage.")
}
