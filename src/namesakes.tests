// One skipper can't take another's signature, and a moderator can tell apart two who share one.
import calls { CallError, Edit }
import unicode
import server/scenarios { TestClient, anonymous, checkpoint }
import ./account { BoatName, Profile, UserName, joined, mailed_code, signed_in }
import ./anchorages { moderator }
import ./main { play }
import ./people

with scenarios

const taken = "Another skipper already signs that way. Add a surname or a boat to tell you apart."

// This fails the test if the call is refused for any other reason.
fn is_accepted(call: fn() fails CallError) -> Bool {
  call() catch e {
    expect e.kind is :invalid and e.message == taken
    return false
  }

  true
}

fn can_become(skipper: TestClient, name: UserName, boat: BoatName) -> Bool {
  saved = skipper.send(Server.account.me()).profile
  change = Edit.of(saved, Profile { ..saved, name, boat })
  is_accepted(() => _ = skipper.send(Server.account.change_profile(change)))
}

fn can_join(account: Str, name: UserName, boat: BoatName) -> Bool {
  (email, since) = ("{account}@example.com", checkpoint())
  anonymous().send(Server.account.join(name, boat, email, "a-password", none))
  code = mailed_code(account, since)
  is_accepted(() => anonymous().send(Server.account.join(name, boat, email, "a-password", code)))
}

fn bo_aboard_sea_lark() -> TestClient {
  bo = joined("bo")
  expect can_become(bo, "Bo", "Sea Lark")
  bo
}

test "nobody takes another's signature, by joining or by changing their profile" {
  play(() => {
    (_, cy) = (bo_aboard_sea_lark(), joined("cy"))
    for (name, boat) in [("Bo", "Sea Lark"), ("bo", "SEA-LARK"), ("Bo, aboard Sea Lark", "")] {
      expect not can_become(cy, name, boat)
      expect not can_join("di", name, boat)
    }
  })
}

type Person = bo | ivan | pyotr
type Vessel = no_boat | sea_lark | sea_lark_ii

// Whom a reader would take a signature for, and one of the ways to spell it.
type Identity = (Person, Vessel)
type Spelling = plain | capitals | punctuated | all_in_the_name

fn spelled(identity: Identity, spelling: Spelling) -> (Text, Text) {
  name: Text = ["Bo", "Иван", "Пётр"][Int(identity.0)]
  boat: Text = ["", "Sea Lark", "Sea Lark II"][Int(identity.1)]
  match spelling {
    :plain => (name, boat)
    :capitals => (unicode.upper(name), unicode.upper(boat))
    :punctuated => (" {name}\u{301}.", boat.replace(" ", "-"))
    :all_in_the_name => (if boat.is_empty() { name } else { "{name} (aboard {boat})" }, "")
  }
}

type Who = Int where 0 <= it <= 2
type Step = become(Who, Identity, Spelling) | join(Identity, Spelling) | invite(Identity, Spelling)
type Steps = List<Step> where it.size <= 16

test "a signature is refused just if it's new to the account and another has it" (steps: Steps) {
  set_time_limit(2m)
  play(() => {
    (admin, skippers) = (signed_in("admin"), [joined("ann"), joined("cy"), moderator()])
    var held: List<Identity?> = [none, none, none]
    for number, step in steps {
      match step {
        :become(who, identity, spelling) => {
          (name, boat) = spelled(identity, spelling)
          is_free = held[who] == identity or not held.has(identity)
          expect can_become(skippers[who], name, boat) == is_free
          if is_free { held[who] = identity }
        }
        :join(identity, spelling) => {
          (name, boat) = spelled(identity, spelling)
          expect can_join("x{number}", name, boat) == not held.has(identity)
          if not held.has(identity) { held.push(identity) }
        }
        :invite(identity, spelling) => {
          (name, boat) = spelled(identity, spelling)
          whole: Text = if boat.is_empty() { name } else { "{name}, aboard {boat}" }
          admin.send(Server.people.invite(whole, "x{number}@example.com", :skipper))
          held.push(identity)
        }
      }
    }
  })
}
