// Finding an anchorage's last known visit. Everyone's answers count, but only the user's own log,
// since even without a name, a day from another's would tell where a boat has been.
part of state

pub fn State.last_known_visit(self, user: User, anchorage_id: Str) -> Date? {
  names = @all_ids(anchorage_id)
  own_days = names.filter_map(name => @last_day_under(user.id, name))
  stamps = names.filter_map(name => @latest_stamp_under(name))
  (own_days + stamps).max()
}

// `last_there` reads a whole log, which is too slow to do for each anchorage in the list.
fn State.last_day_under(self, skipper_id: Str, name: Str) -> Date? {
  keys = @visits.all_by(it => it.visitor).under((skipper_id, name)).reversed().limit(1).keys()
  @day_left(try keys.first())
}

fn State.latest_stamp_under(self, name: Str) -> Date? {
  question_ids = @questions.all_with_key(it => it.anchorage, name).keys()
  question_ids.filter_map(id => @stamps_on(id).map(it => it.1).max()).max()
}
