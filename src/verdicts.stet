// How a rejection is put to a client.
import json { Json }
import ./id_map { Fault, max_lines, max_text_size, reserved_id }
import ./state { Clash, RejectionReason }

// `error` and `message` are as in the server's other errors. Lines are counted from 1.
pub data Explanation is Json {
  verdict: Text = "rejected",
  error: Text,
  message: Text,
  line: Int? = none,
  other_line: Int? = none,  // the earlier line that it overlaps
  id: Int? = none,          // the outside id from which its range is at fault
  sibling: Text? = none,    // the namespace that it may not share that id with
}

pub fn explain(reason: RejectionReason) -> Explanation {
  claim result.verdict == "rejected" and result.error == code_of(reason)
  claim points_at(result, reason)

  match reason {
    :already_written => Explanation {
      error: "already_written",
      message: "a different map was already accepted",
    }
    :parent_has_no_map => Explanation {
      error: "parent_has_no_map",
      message: "the parent has no accepted map of this kind",
    }
    :bad_map(:no_lines) => Explanation { error: "no_lines", message: "a map needs a line" }
    :bad_map(:too_many_lines) =>
      at_line(max_lines + 1, "too_many_lines", "a map has at most {max_lines} lines")
    :bad_map(:bad_line(at, fault)) => explain_fault(at + 1, fault)
    :shared_with_sibling(Clash { at, id, sibling }) => {
      words = "it may not share outside id {id} with its sibling {sibling}"
      Explanation { ..at_line(at + 1, "shared_with_sibling", words), id, sibling }
    }
  }
}

fn explain_fault(line: Int, fault: Fault) -> Explanation {
  match fault {
    :no_length => at_line(line, "no_length", "its length has to be at least 1")
    :negative_start(side) =>
      at_line(line, "{side.name}_negative", "its {side.name} start is negative")
    :past_last_id(side) =>
      at_line(line, "{side.name}_overflow", "its {side.name} start plus its length passes 2^32")
    :overlap(side, at) => Explanation {
      ..at_line(line, "{side.name}_overlap", "its {side.name} range overlaps line {at + 1}'s"),
      other_line: at + 1,
    }
    :not_in_parent(id) => Explanation {
      ..at_line(line, "not_in_parent", "the parent doesn't map outside id {id}"),
      id,
    }
    :reserved(side) => {
      words = "its {side.name} range includes the reserved id {reserved_id}"
      at_line(line, "{side.name}_reserved", words)
    }
    :spans_parent_lines(id) => {
      words = "its outside range crosses into another line of the parent's at id {id}"
      Explanation { ..at_line(line, "spans_parent_lines", words), id }
    }
    :text_too_long =>
      at_line(line, "text_too_long", "it takes the map's text past {max_text_size} bytes")
  }
}

fn at_line(line: Int, error: Str, words: Str) -> Explanation {
  Explanation { error, message: "line {line}: {words}", line }
}

// ## The reply, as README.md gives it
// These are only for claims. The messages are tested, word for word, in scenes/.

spec fn code_of(reason: RejectionReason) -> Str {
  match reason {
    :already_written => "already_written"
    :parent_has_no_map => "parent_has_no_map"
    :shared_with_sibling(_) => "shared_with_sibling"
    :bad_map(:no_lines) => "no_lines"
    :bad_map(:too_many_lines) => "too_many_lines"
    :bad_map(:bad_line(_, fault)) => match fault {
      :no_length => "no_length"
      :negative_start(:inside) => "inside_negative"
      :negative_start(:outside) => "outside_negative"
      :past_last_id(:inside) => "inside_overflow"
      :past_last_id(:outside) => "outside_overflow"
      :overlap(:inside, _) => "inside_overlap"
      :overlap(:outside, _) => "outside_overlap"
      :not_in_parent(_) => "not_in_parent"
      :reserved(:inside) => "inside_reserved"
      :reserved(:outside) => "outside_reserved"
      :spans_parent_lines(_) => "spans_parent_lines"
      :text_too_long => "text_too_long"
    }
  }
}

// The reply has the lines, the id and the sibling that the judge named, and no others.
spec fn points_at(reply: Explanation, reason: RejectionReason) -> Bool {
  (reply.sibling is none or reason is :shared_with_sibling(_)) and match reason {
    :shared_with_sibling(clash) => is_number_of(reply.line, clash.at)
      and reply.other_line is none
      and reply.id == clash.id
      and reply.sibling == clash.sibling
    :already_written | :parent_has_no_map | :bad_map(:no_lines) =>
      reply.line is none and reply.other_line is none and reply.id is none
    :bad_map(:too_many_lines) => reply.line == 341 and reply.other_line is none and reply.id is none
    :bad_map(:bad_line(at, fault)) => is_number_of(reply.line, at) and match fault {
      :overlap(_, other_at) => is_number_of(reply.other_line, other_at) and reply.id is none
      :not_in_parent(id) | :spans_parent_lines(id) => reply.other_line is none and reply.id == id
      else => reply.other_line is none and reply.id is none
    }
  }
}

spec fn is_number_of(line: Int?, index: Int) -> Bool {
  line is some(number) and number == index + 1
}
