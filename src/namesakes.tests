// One skipper can't take another's signature, and a moderator can tell apart two who share one.
import calls { CallError, Edit }
import tasks
import test_tabs { css, open_tab }
import unicode
import server/scenarios { TestClient, anonymous, checkpoint, kill, start }
import ./account { BoatName, Profile, UserName }
import ./helpers {
  add_bay, answer, ask_about, id_of, joined, log_visit, mailed_code, moderator, sign_as, signed_in,
}
import ./main { play }
import ./moderation
import ./people
import ./questions
import ./reset

with scenarios

const taken = "Another skipper already signs that way. Add a surname or a boat to tell you apart."

// This fails the test if the call is refused for any other reason.
fn is_accepted(call: fn() fails CallError) -> Bool {
  call() catch e {
    expect e.kind is :invalid and e.message == taken
    return false
  }

  true
}

fn can_join(account: Str, name: UserName, boat: BoatName) -> Bool {
  (email, since) = ("{account}@example.com", checkpoint())
  anonymous().send(Server.account.join(name, boat, email, "a-password", none))
  code = mailed_code(account, since)
  is_accepted(() => anonymous().send(Server.account.join(name, boat, email, "a-password", code)))
}

fn bo_aboard_sea_lark() -> TestClient {
  bo = joined("bo")
  sign_as(bo, "Bo", "Sea Lark")
  bo
}

test "nobody takes another's signature, by joining or by changing their profile" {
  play(() => {
    (_, cy) = (bo_aboard_sea_lark(), joined("cy"))
    for (name, boat) in [("Bo", "Sea Lark"), ("bo", "SEA-LARK"), ("Bo, aboard Sea Lark", "")] {
      expect not is_accepted(() => sign_as(cy, name, boat))
      expect not can_join("di", name, boat)
    }
  })
}

test "a different signature is accepted, and so is a new spelling of one's own" {
  play(() => {
    (bo, cy) = (bo_aboard_sea_lark(), joined("cy"))
    expect sign_as(cy, "Bo", "Sea Lark II") succeeds
    expect sign_as(bo, "Bo", "Sealark") succeeds
    expect can_join("ivan", "Иван", "") and can_join("pyotr", "Пётр", "")
    expect not can_join("di", "ИВАН", "")
  })
}

test "a disabled account keeps its signature, even through a restart" {
  play(() => {
    (_, cy, admin) = (bo_aboard_sea_lark(), joined("cy"), signed_in("admin"))
    admin.send(Server.people.set_disabled(id_of(admin, "bo"), true))
    kill()
    start([])
    expect not is_accepted(() => sign_as(cy, "Bo", "Sea Lark"))
      and not can_join("di", "Bo", "Sea Lark")
  })
}

test "without their code, someone who is joining isn't told that a signature is taken" {
  play(() => {
    _ = bo_aboard_sea_lark()
    for code in [none, some("k7qm-2x9d-ht4b")] {
      replies = ["Bo", "Di"].map(name => {
        anonymous()
          .post_call(Server.account.join(name, "Sea Lark", "di@example.com", "a-password", code))
      })

      expect replies[0].status() == replies[1].status() and replies[0].body == replies[1].body
    }
  })
}

test "of three who want one signature at once, just one gets it" {
  play(() => {
    (bo, cy, since) = (joined("bo"), joined("cy"), checkpoint())
    anonymous().send(Server.account.join("Di", "", "di@example.com", "a-password", none))
    joining =
      Server.account.join("Flo", "", "di@example.com", "a-password", mailed_code("di", since))
    simulate(only: [], () => {
      (first, second, third) = tasks.all(
        () => is_accepted(() => sign_as(bo, "Flo", "")),
        () => is_accepted(() => sign_as(cy, "FLO", "")),
        () => is_accepted(() => anonymous().send(joining)),
      )

      expect [first, second, third].count(it => it) == 1
    })
  })
}

test "the longest signature can be compared" {
  play(() => {
    // This one character stands for 18.
    (name, boat) = ("\u{fdfa}".repeat(100), "\u{fdfa}".repeat(60))
    expect can_join("bo", name, boat) and not can_join("cy", name, boat)
  })
}

test "an invitation may share a signature, which doesn't stop a change to other settings" {
  play(() => {
    admin = signed_in("admin")
    admin.send(Server.people.invite("Admin", "cy@example.com", :skipper))
    admin.send(Server.people.invite("admin", "cy@example.com", :admin))
    saved = admin.send(Server.account.me()).profile
    quiet = Profile { ..saved, wants_mail: false }
    expect admin.send(Server.account.change_profile(Edit.of(saved, quiet))) == quiet
  })
}

type Person = bo | ivan | pyotr
type Vessel = no_boat | sea_lark | sea_lark_ii

// Whom a reader would take a signature for, and one of the ways to spell it.
type Identity = (Person, Vessel)
type Spelling = plain | capitals | punctuated | all_in_the_name

fn spelled(identity: Identity, spelling: Spelling) -> (Text, Text) {
  name: Text = ["Bo", "Иван", "Пётр"][Int(identity.0)]
  boat: Text = ["", "Sea Lark", "Sea Lark II"][Int(identity.1)]
  match spelling {
    :plain => (name, boat)
    :capitals => (unicode.upper(name), unicode.upper(boat))
    :punctuated => (" {name}\u{301}.", boat.replace(" ", "-"))
    :all_in_the_name => (if boat.is_empty() { name } else { "{name} (aboard {boat})" }, "")
  }
}

type Who = Int where 0 <= it <= 2
type Step = become(Who, Identity, Spelling) | join(Identity, Spelling) | invite(Identity, Spelling)
type Steps = List<Step> where it.size <= 16

test "a signature is refused just if it's new to the account and another has it" (steps: Steps) {
  set_time_limit(2m)
  play(() => {
    (admin, skippers) = (signed_in("admin"), [joined("ann"), joined("cy"), moderator()])
    var held: List<Identity?> = [none, none, none]
    for number, step in steps {
      match step {
        :become(who, identity, spelling) => {
          (name, boat) = spelled(identity, spelling)
          is_free = held[who] == identity or not held.has(identity)
          expect is_accepted(() => sign_as(skippers[who], name, boat)) == is_free
          if is_free { held[who] = identity }
        }
        :join(identity, spelling) => {
          (name, boat) = spelled(identity, spelling)
          expect can_join("x{number}", name, boat) == not held.has(identity)
          if not held.has(identity) { held.push(identity) }
        }
        :invite(identity, spelling) => {
          (name, boat) = spelled(identity, spelling)
          whole: Text = if boat.is_empty() { name } else { "{name}, aboard {boat}" }
          admin.send(Server.people.invite(whole, "x{number}@example.com", :skipper))
          held.push(identity)
        }
      }
    }
  })
}

// ## Through the page

test "someone who joins under a taken signature corrects it, and uses the same code"
    with test_tabs {
  play(() => {
    (_, tab, since) = (bo_aboard_sea_lark(), open_tab("/account"), checkpoint())
    tab.click("Create an account")
    tab.type("Email", "di@example.com")
    tab.type("Name", "Bo")
    tab.type("Boat", "Sea Lark")
    tab.type("Password", "a-password")
    tab.click("Join")
    expect not tab.is_visible(taken)
    tab.type("Code", mailed_code("di", since))
    tab.click("Join")
    expect tab.is_visible(taken)
    tab.type("Boat", "Sea Lark II")
    tab.click("Join")
    expect tab.value("Name") == "Bo" and tab.is_visible("Sign out")
  })
}

test "a skipper corrects a profile whose signature is taken" with test_tabs {
  play(() => {
    (_, cy) = (bo_aboard_sea_lark(), joined("cy"))
    tab = cy.open_tab("/account")
    tab.type("Name", "Bo")
    tab.type("Boat", "Sea Lark")
    tab.click("Save")
    expect tab.is_visible(taken) and cy.send(Server.account.me()).profile.name == "cy"
    tab.type("Boat", "Sea Lark II")
    tab.click("Save")
    expect not tab.is_visible(taken) and cy.send(Server.account.me()).profile.boat == "Sea Lark II"
  })
}

// Invitations still give two accounts one signature, as any skipper could before.
test "a moderator sees the address behind each signature, and a skipper is sent none"
    with test_tabs {
  play(() => {
    (ann, mo, admin) = (joined("ann"), moderator(), signed_in("admin"))
    chatham = add_bay(ann, "Chatham")
    id = ask_about(ann, chatham)
    for (account, day) in [("bo", 20), ("eve", 25)] {
      since = checkpoint()
      admin.send(Server.people.invite("Bo, aboard Sea Lark", "{account}@example.com", :skipper))
      anonymous().send(Server.reset.set_password(mailed_code(account, since), "a-password"))
      log_visit(signed_in(account), chatham, 1, day)
      answer(signed_in(account), id)

      tab = signed_in(account).open_tab("/account")
      tab.click("Email me questions and answers")
      tab.click("Save")
      expect not signed_in(account).send(Server.account.me()).profile.wants_mail
    }

    admin.send(Server.people.set_disabled(id_of(admin, "eve"), true))
    for staff in [mo, admin] {
      expect signatures_shown(staff, id) == [
        "ann ann@example.com",
        "Bo, aboard Sea Lark eve@example.com",
        "Bo, aboard Sea Lark bo@example.com",
      ]
    }

    for skipper in [ann, signed_in("bo")] {
      expect signatures_shown(skipper, id) == ["ann", "Bo, aboard Sea Lark", "Bo, aboard Sea Lark"]
      expect not skipper.post_call(Server.questions.thread(id)).contains("@")
      expect skipper.send(Server.moderation.addresses(id)) fails e and e.kind is :forbidden
    }
  })
}

fn signatures_shown(reader: TestClient, question_id: Str) -> List<Text> {
  bylines = reader.open_tab("/questions/{question_id}").texts(css(".byline"))
  bylines.map(byline => Text(byline.cut_text(" · ").0))
}
