// The options for routes that need more than the 250 ms of CPU time that a request usually gets.
import server/http
import ./access

// Going through the lines of a full host's siblings takes about that long. The store takes hosts'
// changes in turn, so one host's queue doesn't hold up the others.
pub const among_siblings = http.Options { ..access.with_keys, cpu: 10s }

// So does listing a full tree's rows, before a stream's first write. Other requests are served
// meanwhile.
pub const whole_tree = http.Options { ..access.with_keys, cpu: 10s }
