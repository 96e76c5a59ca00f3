// Why a request was refused. The client gets "error" and the case's name, and nothing has changed.
pub type Refusal =
  | unknown_command       // There's no such command.
  | bad_request           // An argument is missing, extra or malformed.
  | incomplete_line       // The client closed its side before the line's line break.
  | login_first           // A connection has to begin with `login`.
  | bad_token             // The token isn't in the team's file, or is under 16 bytes.
  | try_later             // The token couldn't be checked.
  | too_many_connections  // This name has half of the connections that the server has room for.
  | forbidden             // The user's role doesn't allow it.
  | no_such_item
  | no_such_link
  | no_such_release
  | already_linked
  | still_linked       // An item can't be removed while it has links.
  | wrong_kind         // The command doesn't apply to that kind of item.
  | id_taken           // An item has or had that id, or a release has that name.
  | outdated           // The fingerprint or the revision isn't the current one.
  | wrong_build        // A pass doesn't name the build that's under test.
  | no_build           // A release needs a build, and none has been named.
  | not_covered        // A release needs at least one risk, and no open one.
  | fingerprint_clash  // The item has had a different wording with the same fingerprint.
  | full               // It would go over one of the quotas in state.stet.
