// Why a request was rejected. The client gets "ERR" and the case's name.
pub type Rejection =
  | unknown_command  // The line isn't a request at all.
  | bad_arguments    // An argument is missing, extra, malformed or out of range.
