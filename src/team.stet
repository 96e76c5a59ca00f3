// Who may sign in, and in which role.
import net
import server/auth_throttle
import server/config
import ./refusal { Refusal }
import ./words { Id }

// `number` is how the team's file gives the role.
pub table Role | number: Int {
  viewer       | 0
  member       | 1
  reviewer     | 2
}

pub data User { name: Id, role: Role }

pub type Team { tokens: config.Tokens, users: Map<Text, User> }
  // Everyone has their own name, and a role that the team's file gives to that name.
  claim every name, user in @users {
    user.name == name and @tokens.names_with(user.role.number).has(name)
  }

pub fn read(file: Path) -> Team {
  tokens = config.tokens_from_file(file)
  var users = Map<Text, User>()
  for role in Role.all {
    for name in tokens.names_with(role.number) {
      id = Id.of(name) else fail config.invalid("--team", "a name isn't written like an id")

      // A token only leads to a name, so one person's weaker token would get their stronger role.
      if users.get(name) is some(user) and user.role != role {
        fail config.invalid("--team", "a name has two roles")
      }

      users[name] = User { name: id, role }
    }
  }

  if not tokens.names().all(name => users.has(name)) {
    fail config.invalid("--team", "a role isn't 0, 1 or 2")
  }

  Team { tokens, users }
}

const min_token_size = 16

pub fn Team.sign_in(self, socket: net.Conn, token: Str) -> User {
  claim if succeeds {
    any auth_throttle.verify_token_text(_, checked, _) returned outcome {
      checked == token and outcome == :valid(result.name)
    }
  }

  claim if succeeds { @tokens.names_with(result.role.number).has(result.name) }

  // A token that's short enough to guess lets nobody in, whatever the team's file lists.
  claim if token.size < 16 { fails Refusal.bad_token }

  // This comes first, since `auth_throttle` may answer a short token with `:try_later`.
  if token.size < min_token_size { fail Refusal.bad_token }

  match auth_throttle.verify_token_text(socket, token, @tokens) {
    :valid(name) => @users.get(name) else panic("every token's name has a role")
    :invalid => fail Refusal.bad_token
    :try_later => fail Refusal.try_later
  }
}
