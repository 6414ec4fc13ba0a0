// The stamp on an answer, which says when its writer was last there, and an anchorage's last known
// visit, which is in the same ink.
import locale
import time
import time { Date }

pub view Stamp(day: Date, today: Date) {
  live days_ago = time.days_between(day, today)

  <div class="stamp {ink(@days_ago)}">
    <small>"Last there"</small>
    <time>{locale.date(day)}</time>
    <small class="age">{age(@days_ago)}</small>
  </div>
}

pub view LastKnownVisit(day: Date?, today: Date) {
  if day is some(known) {
    days_ago = time.days_between(known, today)
    <span class="last-known {ink(days_ago)}">
      <time>{locale.date(known)}</time>
      " "
      <small>{age(days_ago)}</small>
    </span>
  } else {
    <span class="last-known faded">"No known visit"</span>
  }
}

// The ink fades as the advice gets older.
fn ink(days_ago: Int) -> Literal {
  if days_ago <= 7 { "fresh" } else if days_ago <= 30 { "aging" } else { "faded" }
}

expect [0, 7, 8, 30, 31].map(ink) == ["fresh", "fresh", "aging", "aging", "faded"]

pub fn age(days_ago: Int) -> Text {
  if days_ago <= 0 { return "today" }
  if days_ago == 1 { return "yesterday" }
  if days_ago < 21 { return "{days_ago} days ago" }
  if days_ago < 63 { return "{days_ago / 7} weeks ago" }
  if days_ago < 730 { "{days_ago * 12 / 365} months ago" } else { "{days_ago / 365} years ago" }
}

expect [0, 1, 2, 20].map(age) == ["today", "yesterday", "2 days ago", "20 days ago"]
expect [21, 62, 63].map(age) == ["3 weeks ago", "8 weeks ago", "2 months ago"]
expect [365, 729, 730].map(age) == ["12 months ago", "23 months ago", "2 years ago"]
