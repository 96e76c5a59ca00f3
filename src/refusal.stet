// Why a request was refused. The client gets "error" and the case's name, and nothing has changed.
pub type Refusal =
  | unknown_command  // There's no such command.
  | bad_request      // An argument is missing, extra or malformed.
  | no_such_item
  | id_taken
  | full  // It would go over one of the quotas in state.stet.
