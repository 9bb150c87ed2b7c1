// Every reason for which a caller can be refused. README.md explains them to users.
pub type Rejection =
  | unknown_command   // The line isn't a request at all.
  | too_long          // The line has more bytes than any request may.
  | bad_arguments     // An argument is missing, extra, malformed or out of range.
  | bad_token         // LOGIN was given a token that isn't known.
  | busy              // The server is full, or this address has tried too many tokens.
  | login_required    // It's a command, and the connection hasn't logged in.
  | no_such_interval  // WHY named an interval that hasn't begun, or RANGE one that isn't finished.
  | no_such_period    // BILL named a period that isn't closed, or CLOSE one that hasn't begun.
  | voltage_present   // The supply can't be reconnected while the customer's side is live.
  | not_saved         // The command couldn't be saved, and had no effect.
  | maybe_saved       // The disk failed, and the command may or may not have taken effect.

// Returns the line that the caller is sent.
pub fn Rejection.reply(self) -> Text { "ERR {@name}\n" }

// The lines that follow one of these mustn't run. The client may be speaking another protocol, or
// may have sent them counting on the command that failed.
pub fn Rejection.ends_connection(self) -> Bool {
  self is :unknown_command | :too_long | :bad_token | :busy | :not_saved | :maybe_saved
}
