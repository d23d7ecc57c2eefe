// Why a request was refused. The client gets "ERR" and the case's name, and nothing has changed.
pub type Refusal =
  | unknown  // There's no such command, or it has the wrong number of arguments.
  | bad      // An argument is malformed or out of range.
  | denied   // The token is wrong, or the caller may not do that.
  | busy     // There are too many connections, or too many wrong tokens from this address.
  | future   // The survey or the break is dated after today, or the ACK's warning isn't due yet.
  | many     // The transect has as many surveys, breaks or parcels as it can hold.
  | exists   // The parcel is already registered, with other details or by another officer.
  | missing  // There's no such parcel, survey or break.
  | stale    // The parcel doesn't have the date that the ACK names.
