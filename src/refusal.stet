// Why a request was refused. The client gets "ERR" and the case's name, and nothing has changed.
pub type Refusal =
  | unknown  // There's no such command, or it has the wrong number of arguments.
  | bad      // An argument is malformed or out of range.
  | denied   // The token is wrong, or the caller may not do that.
  | busy     // There are too many connections, or too many wrong tokens from this address.
  | future   // The survey, the break, or the warning that an ACK names, is dated after today.
  | many     // The transect has as many surveys, breaks or parcels as it can hold.
  | exists   // The parcel is already registered, with other details or by another officer.
  | missing  // There's no such parcel, survey or break.
  | stale    // The parcel doesn't have the date that the ACK names.
