// Why a request was refused. The client gets "ERR" and the case's name, and nothing has changed.
pub type Refusal =
  | unknown  // There's no such command, or it has the wrong number of arguments.
  | bad      // An argument is malformed or out of range.
  | denied   // The token is wrong, or the caller may not do that.
  | busy     // There are too many connections, or too many wrong tokens from this address.
  | future   // The survey is dated after today.
  | many     // The transect has as many surveys as it can hold.
