// How a large document is sent, and the limit on those that one caller is sent at once.
import error
import server/compression
import server/http { Request, SignedIn }
import server/slots
import ./access { Reader }
import ./state { State, database }

// Each kind is counted apart.
pub type Document = tree | history

// A download holds its rows for as long as its client takes. So a caller only gets a few for each
// host at once, or it could leave no memory for anyone else's.
const max_downloads = 4

// Sends a JSON object whose last member is a list of rows. `opening` is its text up to that list.
// It can run to gigabytes, so it's written as the client reads it.
pub fn send<Row: Copy + Owned>(
  caller: SignedIn<Text>,
  edit out: http.Stream,
  request: Request,
  host: Str,
  document: Document,
  opening: Str,
  read_rows: fn(State, Reader) -> List<Row> fails error.Error,
  encode: fn(Row) -> Text,
) {
  in_turn(caller, host, document, () => {
    // This comes after the wait, since the key may have been revoked meanwhile.
    reader = access.reader(caller, host)

    // These are the rows at one moment. Holding them, and not the whole State, means that a slow
    // client doesn't keep the rest of an old version of the store in memory.
    rows = database.read(request, state => read_rows(state, reader))

    headers = http.json(200, "")
    match document {
      // Compressed lengths can't give a secret away here: only this host wrote any of its tree, and
      // it may read all of it.
      :tree => compression.send_gzipped(request, edit out, headers, add => {
        write_json(opening, rows, encode, add)
      })
      :history => out.send_with(headers, body => {
        write_json(opening, rows, encode, bytes => body.add(bytes))
      })
    }
  })
}

// Waits for the caller's turn, and then calls `stream`. A whole response wouldn't do there, since
// it would still be in memory once the turn was over.
fn in_turn(caller: SignedIn<Text>, host: Str, document: Document, stream: fn() fails error.Error) {
  slot_key = "{access.account_of(caller)} downloads {host}'s {document}"
  if slots.run_when_free(slot_key, () => max_downloads, 10s, stream) is none {
    advice: error.Sentence = match document {
      :tree => "finish another download of this tree first"
      :history => "finish another download of this host's histories first"
    }

    fail error.new(429, advice, code: "too_many_downloads")
  }
}

fn write_json<Row>(
  opening: Str,
  rows: [Row],
  encode: fn(Row) -> Text,
  add: fn([u8]) fails error.Error,
) {
  add("{opening}[")
  for at, row in rows {
    if at > 0 { add(",") }
    add(encode(row))
  }

  add("]}")
}
