// Finding the boats that were at an anchorage most recently. The indexes of visits have all that
// this needs, so it opens nobody's log.
part of state

const boats_per_question = 3

// ## What the claims mean by "latest"

// Of two who left on the same day, the one who logged it later counts as the later.
spec fn State.is_as_late(self, a: VisitKey, b: VisitKey) -> Bool {
  @saved_visit(a) is some(first)
    and @saved_visit(b) is some(second)
    and (first.departed.day_number(), a.1) >= (second.departed.day_number(), b.1)
}

// Whether this visit isn't the asker's, and is later than any pass of its skipper's.
spec fn State.is_askable(self, key: VisitKey, question_id: Str) -> Bool {
  visit = @saved_visit(key) else return false
  @questions.row(question_id)?.asker_id != key.0
    and if @passes.row((question_id, key.0)) is some(pass) {
      pass.last_there is some(day) and visit.departed > day
    }
}

spec fn State.are_latest_first(self, keys: [VisitKey]) -> Bool {
  every i in 0..keys.size {
    every j in i..keys.size { @is_as_late(keys[i], keys[j]) }
  }
}

spec fn are_three_boats_at_most(chosen: [VisitKey]) -> Bool {
  chosen.size <= 3 and every i, key in chosen {
    every j in 0..i { chosen[j].0 != key.0 }
  }
}

// A visit is only left out for a later one by the same skipper, or for three that are all as late.
spec fn State.is_fairly_treated(self, visit: VisitKey, chosen: [VisitKey]) -> Bool {
  (any key in chosen { key.0 == visit.0 and @is_as_late(key, visit) })
    or (chosen.size == 3 and every key in chosen { @is_as_late(key, visit) })
}

// ## Finding them

// The last visits of the three latest skippers who can be asked, under any of these names.
fn State.latest_visitors(self, names: [Text], question_id: Str) -> List<VisitKey> {
  claim are_three_boats_at_most(result)
  claim every key in result {
    @is_askable(key, question_id)
      and @saved_visit(key) is some(visit)
      and names.has(visit.anchorage_id)
  }

  claim every key: VisitKey {
    if @is_askable(key, question_id)
        and @saved_visit(key) is some(visit)
        and names.has(visit.anchorage_id) {
      @is_fairly_treated(key, result)
    }
  }

  if names.size == 1 { return @latest_under(names[0], question_id) }

  shortlists = names.map(name => @latest_under(name, question_id))
  keys = @in_one_order(shortlists)
  chosen = @first_boats(keys, question_id)
  prove every i in 0..names.size {
    every key: VisitKey {
      if @is_askable(key, question_id) and @saved_visit(key)?.anchorage_id == names[i] {
        @is_fairly_treated(key, chosen)
      }
    }
  } by {
    choosing_twice_is_fair(self, key, shortlists[i], chosen)
  }

  chosen
}

// Joins some visits under each name into one list, with the latest first.
fn State.in_one_order(self, shortlists: [List<VisitKey>]) -> List<VisitKey> {
  claim @are_latest_first(result)
  claim every key in result {
    any i in 0..shortlists.size { shortlists[i].has(key) }
  }

  claim every shortlist in shortlists {
    every key in shortlist { result.has(key) }
  }

  var dated = List<(Date, VisitKey)>()
  for done, shortlist in shortlists {
    invariant every (day, key) in dated {
      @saved_visit(key)?.departed == day and any i in 0..shortlists.size { shortlists[i].has(key) }
    }

    invariant every i in 0..done {
      every key in shortlists[i] {
        any it in dated { it.1 == key }
      }
    }

    dated.extend(shortlist.map(key => (@day_left(key), key)))
  }

  spec found = dated
  in_order = dated.sorted_by(it => (it.0.day_number(), it.1.1[..])).reversed()
  keys = in_order.map(it => it.1)
  prove every it in in_order { @saved_visit(it.1) is some(visit) and visit.departed == it.0 }
  prove every it in found { keys.has(it.1) }
  keys
}

// So it's enough to choose among the three latest under each name.
proof fn choosing_twice_is_fair(db: State, visit: VisitKey, first: [VisitKey], second: [VisitKey]) {
  require are_three_boats_at_most(first), are_three_boats_at_most(second)
  require db.is_fairly_treated(visit, first)
  require every key in first { db.is_fairly_treated(key, second) }
  claim db.is_fairly_treated(visit, second)
}

// Reads further and further back under one name, until it has enough skippers who can be asked.
fn State.latest_under(self, name: Str, question_id: Str) -> List<VisitKey> {
  claim are_three_boats_at_most(result)
  claim every key in result {
    @is_askable(key, question_id) and @saved_visit(key)?.anchorage_id == name
  }

  claim every key: VisitKey {
    if @is_askable(key, question_id) and @saved_visit(key)?.anchorage_id == name {
      @is_fairly_treated(key, result)
    }
  }

  var count: u32 = 4
  loop {
    keys = @last_visits(name, count)
    chosen = @first_boats(keys, question_id)
    if chosen.size == boats_per_question or keys.size < count { return chosen }
    count *= 4
  }
}

// Takes the first visit of each skipper who can be asked, until it has three.
fn State.first_boats(self, keys: [VisitKey], question_id: Str) -> List<VisitKey> {
  proved require @are_latest_first(keys)
  claim are_three_boats_at_most(result)
  claim every key in result { keys.has(key) and @is_askable(key, question_id) }
  claim every key in keys {
    if @is_askable(key, question_id) { @is_fairly_treated(key, result) }
  }

  var chosen = List<VisitKey>(), seen = Set<Text>()
  for done, key in keys {
    invariant every it in chosen {
      every i in done..keys.size { @is_as_late(it, keys[i]) }
    }

    invariant every it in chosen { seen.has(it.0) }
    invariant every i in done..keys.size {
      if seen.has(keys[i].0) and @is_askable(keys[i], question_id) {
        any it in chosen { it.0 == keys[i].0 }
      }
    }

    if chosen.size == boats_per_question or seen.has(key.0) { continue }
    seen.add(key.0)
    if @can_ask(key, question_id) { chosen.push(key) }
  }

  chosen
}

// The last `count` visits under one name. A proof knows the order of `keys`, but not of a `for`.
fn State.last_visits(self, name: Str, count: u32) -> List<VisitKey> {
  claim @are_latest_first(result)
  claim every key in result { @saved_visit(key)?.anchorage_id == name }
  claim every key: VisitKey {
    if @saved_visit(key)?.anchorage_id == name and not result.has(key) {
      result.size == count and every later in result { @is_as_late(later, key) }
    }
  }

  keys = @visits.all_by(it => it.departure).under(name).reversed().limit(count).keys()

  // The index has each visit under its own anchorage and day, so its order is that of the visits.
  prove every key: VisitKey {
    if @saved_visit(key) is some(visit) {
      entry = (visit.anchorage_id, visit.departed, key.1)
      @visits.rows_with(it => it.departure, entry).get(key) is not none
    }
  }

  prove every key in keys {
    @saved_visit(key) is some(visit) and visit.anchorage_id == name
  }

  prove every key in keys {
    @saved_visit(key) is some(visit)
      and @visits
          .rows_with(it => it.departure, (visit.anchorage_id, visit.departed, key.1))
          .get(key)
        is not none
  }

  prove every key: VisitKey {
    if @saved_visit(key) is some(visit) and visit.anchorage_id == name and not keys.has(key) {
      every later in keys {
        @saved_visit(later) is some(other) and (visit.departed, key.1) <= (other.departed, later.1)
      }
    }
  }

  prove every i in 0..keys.size {
    every j in i + 1..keys.size {
      @saved_visit(keys[j]) is some(visit)
        and @saved_visit(keys[i]) is some(other)
        and (visit.departed, keys[j].1) <= (other.departed, keys[i].1)
    }
  }

  keys
}

// A proof doesn't know what `walk_key` gives, so this checks the day by looking it up again.
fn State.day_left(self, key: VisitKey) -> Date {
  claim @saved_visit(key)?.departed == result

  for row in @visits.all_by(it => it.last_day).under(key.1) {
    day = row.walk_key().1
    if @visits.all_with_key(it => it.last_day, (key.1, day)).keys().has(key) { return day }
  }

  panic("the index has every visit")
}
