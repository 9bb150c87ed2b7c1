// Why a request was rejected. The client gets "ERR" and the case's name.
pub type Rejection =
  | unknown_command  // The line isn't a request at all.
  | bad_arguments    // An argument is missing, extra, malformed or out of range.
  | not_saved        // The command couldn't be saved, and had no effect.
  | maybe_saved      // The disk failed, and the command may or may not have taken effect.

// The lines that follow one of these mustn't run. The client may be speaking another protocol, or
// may have sent them counting on the command that failed.
pub fn Rejection.ends_connection(self) -> Bool {
  self is :unknown_command | :not_saved | :maybe_saved
}
