// Who may sign in, and in which role.
import io
import net
import system
import server/auth_throttle
import server/config
import ./refusal { Refusal }
import ./words { Id }

// `number` is how the team's file gives the role.
pub table Role | number: Int {
  viewer       | 0
  member       | 1
  reviewer     | 2
}

pub data User { name: Id, role: Role }

pub type Team { tokens: config.Tokens, users: Map<Text, User> }
  // Everyone has their own name, and a role that the team's file gives to that name.
  claim every name, user in @users {
    user.name == name and @tokens.names_with(user.role.number).has(name)
  }

pub fn read(file: Path) -> Team {
  contents = io.read(file) catch failure {
    fail config.invalid("--team", "the file can't be read: {failure.reason}")
  }

  tokens = with Fs = AlreadyRead { contents } { config.tokens_from_file(file) }

  // The library takes any number for a role, and can't list the roles that it found.
  for index, line in contents.utf8_lossy().trim_prefix("\u{feff}").lines() {
    if not is_comment_or_blank(line) and not gives_role(line) {
      fail config.invalid("--team", "the role on line {index + 1} isn't 0, 1 or 2")
    }
  }

  var users = Map<Text, User>()
  for role in Role.all {
    for name in tokens.names_with(role.number) {
      id = Id.of(name) else fail config.invalid("--team", "a name isn't written like an id")

      // A token only leads to a name, so one person's weaker token would get their stronger role.
      if users.get(name) is some(user) and user.role != role {
        fail config.invalid("--team", "a name has two roles")
      }

      users[name] = User { name: id, role }
    }
  }

  Team { tokens, users }
}

fn is_comment_or_blank(line: Str) -> Bool { line.is_blank() or line.trim().starts_with("#") }

fn gives_role(line: Str) -> Bool {
  Role.all.any(role => line.words().get(1)?.to_int() == role.number)
}

// Gives the library the very bytes that are checked here. A second read could find others, or none
// if the file is a pipe.
type AlreadyRead { contents: List<u8> }

AlreadyRead is Fs {
  fn read(self, _at: system.At, max_bytes: Int) -> Fs.read {
    if @contents.size <= max_bytes { :ok(@contents) } else { :failed(:too_large) }
  }

  forward begin,
    write,
    list,
    list_with_stat,
    stat_path,
    prefetch,
    mkdir,
    mkdir_above,
    rename,
    remove
}

const min_token_size = 16

pub fn Team.sign_in(self, socket: net.Conn, token: Str) -> User {
  // Rule 2: the user is the one that the token was found under, in a role that the file gives them.
  claim if succeeds {
    any auth_throttle.verify_token_text(_, checked, _) returned outcome {
      checked == token and outcome == :valid(result.name)
    }
  }

  claim if succeeds { @tokens.names_with(result.role.number).has(result.name) }

  // A token that's short enough to guess lets nobody in, whatever the team's file lists.
  claim if token.size < 16 { fails Refusal.bad_token }

  // This comes first, since `auth_throttle` may answer a short token with `:try_later`.
  if token.size < min_token_size { fail Refusal.bad_token }

  match auth_throttle.verify_token_text(socket, token, @tokens) {
    :valid(name) => @users.get(name) else panic("every token's name has a role")
    :invalid => fail Refusal.bad_token
    :try_later => fail Refusal.try_later
  }
}
