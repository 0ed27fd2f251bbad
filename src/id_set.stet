// A set of ids, which finds the first one that's in a range, or the first gap of some length.
must only panic explicitly

// The ids from `start` up to `end`, without `end`.
pub data Span { start: Int, end: Int } where 0 <= start < end <= 1 << 32

pub spec fn Span.has(self, id: Int) -> Bool { @start <= id < @end }

pub spec fn covers(spans: [Span], id: Int) -> Bool {
  any span in spans { span.has(id) }
}

pub type IdSet { spans: List<Span> }
  // The spans are in order, and no two of them touch.
  claim every at in 0..@spans.size {
    every earlier in 0..at { @spans[earlier].end < @spans[at].start }
  }

pub spec fn IdSet.has(self, id: Int) -> Bool { covers(@spans, id) }

pub spec fn IdSet.has_none_of(self, start: Int, end: Int) -> Bool {
  every id in start..end { not @has(id) }
}

// The spans may overlap, and be in any order.
pub fn IdSet.of(take spans: List<Span>) -> IdSet {
  claim every id: Int { result.has(id) == covers(old spans, id) }

  var sorted = spans, merged = List<Span>()
  sorted.sort_by_int(span => span.start)
  for at, span in sorted {
    invariant every id: Int { covers(merged, id) == covers(sorted[..at], id) }
    invariant if merged.last() is some(last) {
      every later in at..sorted.size { last.start <= sorted[later].start }
    }

    if merged.last() is some(last) and span.start <= last.end {
      merged[merged.size - 1] = Span { start: last.start, end: max(last.end, span.end) }
    } else {
      merged.push(span)
    }
  }

  IdSet { spans: merged }
}

// Returns the lowest id of `range` that's in the set.
pub fn IdSet.first_in(self, range: Span) -> Int? {
  claim if result is some(id) {
    range.has(id) and @has(id) and @has_none_of(range.start, id)
  } else {
    @has_none_of(range.start, range.end)
  }

  span = try @spans.get(@count_below(range.start))
  if span.start < range.end { max(span.start, range.start) } else { none }
}

// Returns the lowest start of `length` ids in a row that are in `range`, and aren't in the set.
pub fn IdSet.first_gap(self, range: Span, length: Int) -> Int? {
  require length >= 1
  claim if result is some(start) { @is_gap(start, length, range) }
  claim every other: Int {
    if @is_gap(other, length, range) { result is some(start) and start <= other }
  }

  var start = range.start
  for at in @count_below(range.start)..@spans.size {
    // No gap begins before `start`, and the spans that have been passed end by then.
    invariant every other: Int {
      if @is_gap(other, length, range) { start <= other }
    }

    invariant every i, span in @spans { (i < at) == (span.end <= start) }

    span = @spans[at]
    if span.start >= range.end or span.start - start >= length { break }
    prove every other in start..span.end {
      @has(max(other, span.start)) and not @is_gap(other, length, range)
    }

    start = span.end
  }

  if range.end - start >= length { start } else { none }
}

pub spec fn IdSet.is_gap(self, start: Int, length: Int, range: Span) -> Bool {
  range.start <= start and start + length <= range.end and @has_none_of(start, start + length)
}

// How many spans lie wholly below this id.
fn IdSet.count_below(self, id: Int) -> Int {
  claim 0 <= result <= @spans.size
  claim every at, span in @spans { (at < result) == (span.end <= id) }

  @spans.partition_point(span => span.end <= id)
}
