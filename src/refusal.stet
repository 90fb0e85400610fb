// Why a request wasn't carried out. The client gets "ERR", the kind and the message.

pub type Kind =
  | unknown   // There's no such command.
  | invalid   // The request is malformed, or a number is out of range.
  | missing   // It names something that doesn't exist.
  | in_use    // It would remove a part that a character needs.
  | waiting   // It can't be made while a preview is waiting.
  | full      // It would go over a quota.
  | baseline  // It's an export, and the font has no baseline in its cell.
  | unbuilt   // It's an export that would lack some characters.
  | busy      // The server can't answer now. See `no_memory` and `try_later`.
  | storage   // The edit couldn't be saved, or may not have been.

pub data Refusal { kind: Kind, message: Text }

pub fn invalid(message: Str) -> Refusal { Refusal { kind: :invalid, message } }
pub fn missing(message: Str) -> Refusal { Refusal { kind: :missing, message } }
pub fn full(message: Str) -> Refusal { Refusal { kind: :full, message } }

// A large reply couldn't be given its memory, or the work for any reply ran out of it.
pub fn no_memory() -> Refusal {
  Refusal { kind: :busy, message: "the server hasn't enough memory for the reply" }
}

// The server has no room for the connection, or gave up on a query before it was answered.
pub fn try_later() -> Refusal { Refusal { kind: :busy, message: "try again later" } }

pub fn storage(had_no_effect: Bool) -> Refusal {
  outcome = if had_no_effect { "wasn't saved" } else { "may not have been saved" }
  Refusal { kind: :storage, message: "the edit {outcome}" }
}
