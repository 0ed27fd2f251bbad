// The limit on the large documents that one caller is sent at once.
import error
import server/http { SignedIn }
import server/slots
import ./access

// Each kind is counted apart.
pub type Document = tree | history

// A download holds its rows for as long as its client takes. So a caller only gets a few for each
// host at once, or it could leave no memory for anyone else's.
const max_downloads = 4

// Waits for the caller's turn, and then calls `send`. That has to stream the document, since a
// whole response would still be in memory once the turn was over.
pub fn in_turn(
  caller: SignedIn<Text>,
  host: Str,
  document: Document,
  send: fn() fails error.Error,
) {
  slot_key = "{access.account_of(caller)} downloads {host}'s {document}"
  if slots.run_when_free(slot_key, () => max_downloads, 10s, send) is none {
    advice: error.Sentence = match document {
      :tree => "finish another download of this tree first"
      :history => "finish another download of this host's histories first"
    }

    fail error.new(429, advice, code: "too_many_downloads")
  }
}
