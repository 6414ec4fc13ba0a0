// One skipper can't take another's signature, and a moderator can tell apart two who share one.
import calls { Edit }
import server/scenarios { TestClient, anonymous, checkpoint }
import ./account { BoatName, Profile, UserName, joined, mailed_code }
import ./main { play }

with scenarios

// Each of these returns whether it was accepted.

fn can_become(skipper: TestClient, name: UserName, boat: BoatName) -> Bool {
  saved = skipper.send(Server.account.me()).profile
  change = Edit.of(saved, Profile { ..saved, name, boat })
  skipper.send(Server.account.change_profile(change)) succeeds
}

fn can_join(account: Str, name: UserName, boat: BoatName) -> Bool {
  (email, since) = ("{account}@example.com", checkpoint())
  anonymous().send(Server.account.join(name, boat, email, "a-password", none))
  code = mailed_code(account, since)
  anonymous().send(Server.account.join(name, boat, email, "a-password", code)) succeeds
}

fn bo_aboard_sea_lark() -> TestClient {
  bo = joined("bo")
  expect can_become(bo, "Bo", "Sea Lark")
  bo
}

test "nobody takes another's signature, by joining or by changing their profile" {
  play(() => {
    (_, cy) = (bo_aboard_sea_lark(), joined("cy"))
    for (name, boat) in [("Bo", "Sea Lark"), ("bo", "SEA-LARK"), ("Bo, aboard Sea Lark", "")] {
      expect not can_become(cy, name, boat)
      expect not can_join("di", name, boat)
    }
  })
}
