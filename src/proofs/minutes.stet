// What the proofs of the loops over a set's spans need.
part of minutes

// Says whether the minute is no earlier than the span at `position`.
spec fn MinuteSet.has_reached(self, position: Int, minute: Int) -> Bool {
  0 <= position < @spans.size and @spans[position].start <= minute
}

proof fn count_over_gap(set: MinuteSet, start: Int, middle: Int, end: Int) {
  require start <= middle <= end, every minute in middle..end { not set.has(minute) }
  claim set.count(start, end) == set.count(start, middle)
  claim set.count_runs(start, end) == set.count_runs(start, middle)
}

pub proof fn count_over_run(set: MinuteSet, start: Int, middle: Int, end: Int) {
  require start <= middle <= end, set.has_all(middle, end)
  claim set.count(start, end) == set.count(start, middle) + end - middle
  claim if middle < end and (middle == start or not set.has(middle - 1)) {
    set.count_runs(start, end) == set.count_runs(start, middle) + 1
  }

  decreases end - middle

  if end > middle { count_over_run(set, start, middle, end - 1) }
}

// If the span at `position` is the first that isn't over after the delay, it's the one to reach.
proof fn reach_of_span(
  set: MinuteSet,
  position: Int,
  delay: Int,
  slack: Int,
  path: MinuteSet,
  earliest: Int,
) {
  require 0 <= position < set.spans.size and delay >= 1 and slack >= 0
  require every minute: Int {
    if set.has(minute) { path.has(minute) }
  }

  spec span = set.spans[position]

  require earliest <= span.start
    and not path.has(earliest - 1)
    and path.has_all(earliest, span.start)

  claim every start: Int {
    if start + delay < span.end
        and (position == 0 or start + delay >= set.spans[position - 1].end) {
      set.is_in_reach(start, delay, slack, path)
        == (start >= max(earliest, span.start - delay - slack))
    }
  }
}
