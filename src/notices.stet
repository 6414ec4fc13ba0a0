// The email that tells a skipper of a question for them, or of an answer to theirs. A skipper who
// is under way isn't watching the board.
import error
import json { Json }
import smtp
import server/jobs
import server/mail
import server/saved_state { Tx }
import ../share/days
import ../share/signatures
import ./anchorages { Place }
import ./mail_settings { Mailer }
import ./state { database, State }

// A notice holds only ids, so that nothing is sent that has since been removed. It has an
// `answer_id` if it's about an answer.
pub data Notice { skipper_id: Text, question_id: Text, answer_id: Text? = none }

pub Notice is Json { is_saved = true }

data Notices {}

Notices is jobs.Queue {
  name = "notices"
  Value = Notice
}

pub fn tell_of_question(edit tx: Tx, skipper_id: Str, question_id: Str) {
  Notices {}.add(edit tx, skipper_id, Notice { skipper_id, question_id })
}

pub fn tell_of_answer(edit tx: Tx, skipper_id: Str, question_id: Str, answer_id: Str) {
  Notices {}.add(edit tx, skipper_id, Notice { skipper_id, question_id, answer_id })
}

// Sends the notices until the server stops. account_mail logs what's wrong with the settings.
pub fn send_all() {
  (mailer, site_url) = (mail_settings.mailer(), mail_settings.site_url()) catch _ { return }
  Notices {}.run_calls(database, :one_peer, job => send(mailer, site_url, job.value))
}

// If this fails, it's called again later.
fn send(mailer: Mailer, site_url: Href, notice: Notice) {
  letter = letter_for(database.state(), notice, Clock.now()) else return
  member = database.members().get(notice.skipper_id) else return
  address =
    smtp.Address.parse_international(member.name) else fail jobs.give_up(error.other("bad address"))

  thread: Href = "{site_url}/questions/{notice.question_id}"
  account: Href = "{site_url}/account"
  message = smtp.Mail {
    sender: smtp.Mailbox { name: "Ask the Boat Just Back", address: mailer.sender },
    to: [smtp.Mailbox { name: "", address }],
    subject: letter.subject,
    text: "{letter.text}\n\n{thread}\n\nTo stop these emails, go to {account}\n",
  }

  with mail.Transport = mailer.relay { jobs.require_sent(mail.try_send("", message)) }
}

pub data Letter { subject: Text, text: Text }

// Returns none if there's no longer anything to say, or the skipper doesn't want to hear it.
pub fn letter_for(db: State, notice: Notice, now: Moment) -> Letter? {
  skipper = try db.skippers.get(notice.skipper_id)
  if skipper.is_disabled or not skipper.wants_mail { return none }

  question = try db.questions.get(notice.question_id)
  bay = Place(db, question.anchorage_id).name
  if notice.answer_id is some(answer_id) {
    answer = try db.answers.get((notice.question_id, answer_id))
    writer = signature_of(db, answer.writer_id)
    return Letter {
      subject: "An answer about {bay}",
      text: "{writer}, who was last there on {answer.last_there}, says:\n\n{answer.text}",
    }
  }

  if not question.is_open(days.today(now)) { return none }
  asker = signature_of(db, question.asker_id)
  Letter {
    subject: "A question about {bay}",
    text: "Yours was one of the last boats in {bay}. This is from {asker}:\n\n{question.text}",
  }
}

fn signature_of(db: State, skipper_id: Str) -> Text {
  skipper = db.skipper(skipper_id)
  signatures.shown(skipper.name, skipper.boat)
}
