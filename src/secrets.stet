// What's hidden from a skipper, for the proofs in privacy.stet. None of this runs. It's a part of
// the State because only those can name the private tables.
part of state

// Whether two states are the same but for what's hidden from the user: the others' logs, who
// has passed, and the moves of the others' questions.
pub spec fn State.differs_only_in_secrets(self, other: State, user: User) -> Bool {
  identical(other, State { ..self, visits: other.visits, passes: other.passes, moves: other.moves })
    and (every id: Text {
      if @questions.row(id)?.asker_id == user.id { @moves.row(id) == other.moves.row(id) }
    })
    and every key: VisitKey {
      if key.0 == user.id { identical(@visits.row(key), other.visits.row(key)) }
    }
}

pub proof fn secrets_move_no_last_there(a: State, b: State, user: User) {
  require a.differs_only_in_secrets(b, user)
  claim every id: Text, first: Date?, second: Date? {
    if a.is_last_there(first, reader_for(user), id)
        and b.is_last_there(second, reader_for(user), id) {
      first == second
    }
  }

  prove every id: Text, day: Date {
    a.has_left_on(day, reader_for(user), id) == b.has_left_on(day, reader_for(user), id)
  }
}

pub proof fn secrets_add_no_known_day(a: State, b: State, user: User, id: Text) {
  require a.differs_only_in_secrets(b, user)
  claim every first: Date?, second: Date? {
    if a.is_last_known(first, user, id) and b.is_last_known(second, user, id) { first == second }
  }

  prove every day: Date {
    a.is_known_day(day, user, id) == b.is_known_day(day, user, id)
  }
}
