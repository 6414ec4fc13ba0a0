// Joining, signing in, and a user's own account.
import calls
import calls { Edit }
import time { Date }
import server/backend { Now, Password, Session, User }
import ../share/days
import ../share/joining { anyone_may_join }
import ./account_mail
import ./roles { Role }
import ./state { database, Skipper, State }

pub type UserName = state.UserName
pub type BoatName = state.BoatName

// The part of a skipper's row that they choose themselves.
pub data Profile { name: UserName, boat: BoatName, wants_mail: Bool }

fn Profile.new(skipper: Skipper) -> Profile {
  Profile { name: skipper.name, boat: skipper.boat, wants_mail: skipper.wants_mail }
}

pub data Me { profile: Profile, is_moderator: Bool, is_admin: Bool, today: Date }

export query me(user: User, db: State, now: Now) -> Me {
  Me {
    profile: Profile(db.skipper(user.id)),
    is_moderator: state.is_moderator(user),
    is_admin: user.role >= Role.admin.rank(),
    today: days.today(now),
  }
}

export mutation change_profile(user: User, edit db: State, change: Edit<Profile>) -> Profile {
  saved = db.skipper(user.id)
  Profile { name, boat, wants_mail } = change.over(Profile(saved))
  db.save_profile(user.id, Skipper { ..saved, name, boat, wants_mail })
  Profile { name, boat, wants_mail }
}

// The page calls this twice: the first call mails a code, and the second brings it. Without that, a
// stranger could take someone's address, and be given their records by staff who go by it. The
// function that's passed last runs in the transaction that adds the user. It can refuse them or
// save rows.
export mutation join(
  edit session: Session,
  name: UserName,
  boat: BoatName,
  email: Text,
  password: Password,
  code: Text?,
) by anyone {
  safe to repeat

  if not anyone_may_join { fail calls.forbidden("You need an invitation to join.") }
  account_mail.check_can_send()
  backend.sign_up_with_code(edit session, email, password, code, database, (draft, user) => {
    draft.state.save_profile(user.id, Skipper { name, boat })
  })
}

export mutation sign_in(edit session: Session, email: Text, password: Password) by anyone {
  safe to repeat

  backend.sign_in(edit session, email, password, database)
}

export mutation change_password(
  edit session: Session,
  user: User,
  old_password: Password,
  new_password: Password,
) {
  backend.change_password(edit session, user, old_password, new_password, database, (_, _) => {})
}
