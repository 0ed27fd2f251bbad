// How a rejection is put to a client.
import json { Json }
import ./id_map { Fault, max_lines }
import ./state { Refusal }

// `error` and `message` are as in the server's other errors. Lines are counted from 1.
pub data Explanation is Json {
  verdict: Text = "rejected",
  error: Text,
  message: Text,
  line: Int? = none,
  other_line: Int? = none,  // the earlier line that it overlaps
  id: Int? = none,          // the first outside id that the parent doesn't have
}

pub fn explain(refusal: Refusal) -> Explanation {
  match refusal {
    :already_written => Explanation {
      error: "already_written",
      message: "a different map was already accepted",
    }
    :parent_has_no_map => Explanation {
      error: "parent_has_no_map",
      message: "the parent has no accepted map of this kind",
    }
    :bad_map(:no_lines) => Explanation { error: "no_lines", message: "a map needs a line" }
    :bad_map(:too_many_lines) =>
      at_line(max_lines + 1, "too_many_lines", "a map has at most {max_lines} lines")
    :bad_map(:bad_line(at, fault)) => explain_fault(at + 1, fault)
  }
}

fn explain_fault(line: Int, fault: Fault) -> Explanation {
  match fault {
    :no_length => at_line(line, "no_length", "its length has to be at least 1")
    :negative_start(side) =>
      at_line(line, "{side.name}_negative", "its {side.name} start is negative")
    :past_last_id(side) =>
      at_line(line, "{side.name}_overflow", "its {side.name} start plus its length passes 2^32")
    :overlap(side, at) => Explanation {
      ..at_line(line, "{side.name}_overlap", "its {side.name} range overlaps line {at + 1}'s"),
      other_line: at + 1,
    }
    :not_in_parent(id) => Explanation {
      ..at_line(line, "not_in_parent", "the parent doesn't map outside id {id}"),
      id,
    }
  }
}

fn at_line(line: Int, error: Str, reason: Str) -> Explanation {
  Explanation { error, message: "line {line}: {reason}", line }
}
