// Sets of minutes. Records with different intervals are aligned by turning each into such a set,
// and intersecting them.
part proofs/minutes

// A minute in UTC, counted from the start of 1970. The range holds every year that has a date.
pub type Minute = Int where -10_000_000_000 <= it <= 10_000_000_000

pub const minutes_per_day = 24 * 60

const micros_per_minute = 60_000_000

// Returns the minute that begins at this moment, if one does.
pub fn at(moment: Moment) -> Minute? {
  if moment.micros() % micros_per_minute != 0 { return none }
  moment.micros() / micros_per_minute
}

// The minutes from `start` up to, but not including, `end`.
pub data Span { start: Minute, end: Minute } where start < end

pub spec fn Span.has(self, minute: Int) -> Bool { @start <= minute < @end }

pub type MinuteSet { pub readonly spans: List<Span> = [] }
  // The spans are in order and never touch, so each is a whole unbroken run.
  claim every i in 0..@spans.size {
    every j in i + 1..@spans.size { @spans[i].end < @spans[j].start }
  }

pub fn MinuteSet.new() -> MinuteSet {
  claim result.spans.is_empty()

  MinuteSet {}
}

pub spec fn MinuteSet.has(self, minute: Int) -> Bool {
  any span in @spans { span.has(minute) }
}

// Adds minutes that come after all of those in the set.
pub fn MinuteSet.append(edit self, span: Span) {
  proved require every earlier in @spans { earlier.end <= span.start }
  claim every minute: Int { @has(minute) == ((old self).has(minute) or span.has(minute)) }
  claim every each in @spans { each.end <= span.end }

  if edit @spans.last() is some(last) and last.end == span.start {
    last.end = span.end
  } else {
    @spans.push(span)
  }
}

pub fn MinuteSet.intersection(self, other: MinuteSet) -> MinuteSet {
  claim every minute: Int { result.has(minute) == (@has(minute) and other.has(minute)) }

  var both = MinuteSet.new(), i = 0, j = 0
  while i < @spans.size and j < other.spans.size {
    // What's found so far is all that comes before the later start of the next two spans.
    invariant every span in both.spans {
      (i < @spans.size and span.end <= @spans[i].start)
        or (j < other.spans.size and span.end <= other.spans[j].start)
        or i == @spans.size
        or j == other.spans.size
    }

    invariant every minute: Int {
      both.has(minute)
        == (@has(minute)
          and other.has(minute)
          and not (@has_reached(i, minute) and other.has_reached(j, minute)))
    }

    mine = @spans[i]
    theirs = other.spans[j]
    start = max(mine.start, theirs.start)
    end = min(mine.end, theirs.end)
    if start < end { both.append(Span { start, end }) }
    if mine.end <= theirs.end { i += 1 } else { j += 1 }
  }

  both
}

// Returns the first minute from `start` on that isn't in the set.
pub fn MinuteSet.first_absent(self, start: Minute) -> Minute {
  claim result >= start and not @has(result)
  claim every minute in start..result { @has(minute) }

  span = @spans.get(@first_span_after(start)) else return start
  if span.start <= start { span.end } else { start }
}

// Returns the first minute from which the set has every one up to `end`.
fn MinuteSet.unbroken_since(self, end: Minute) -> Minute {
  claim result <= end and not @has(result - 1) and @has_all(result, end)

  span = @spans.get(@spans.partition_point(span => span.end < end)) else return end
  min(span.start, end)
}

// Returns the first minute from `start` on that's in the set.
pub fn MinuteSet.first_present(self, start: Minute) -> Minute? {
  claim if result is some(first) { first >= start and @has(first) }
  claim every minute: Int {
    if minute >= start and @has(minute) { result is some(first) and first <= minute }
  }

  span = try @spans.get(@first_span_after(start))
  max(span.start, start)
}

pub fn MinuteSet.has_any_from(self, start: Minute) -> Bool {
  claim result == any minute: Int { minute >= start and @has(minute) }

  last = @spans.last() else return false
  prove @has(last.end - 1)
  last.end > start
}

// Says whether the set has every minute from `start` up to `end`.
pub spec fn MinuteSet.has_all(self, start: Int, end: Int) -> Bool {
  every minute in start..end { @has(minute) }
}

// Counts the set's minutes from `start` up to `end`.
pub spec fn MinuteSet.count(self, start: Int, end: Int) -> Int {
  claim 0 <= result <= max(end - start, 0)
  decreases max(end - start, 0)

  if end <= start { 0 } else { @count(start, end - 1) + Int(@has(end - 1)) }
}

// Counts the unbroken runs that those minutes make.
pub spec fn MinuteSet.count_runs(self, start: Int, end: Int) -> Int {
  claim 0 <= result <= @count(start, end)
  decreases max(end - start, 0)

  if end <= start { return 0 }
  @count_runs(start, end - 1) + Int(@has(end - 1) and (end - 1 == start or not @has(end - 2)))
}

// Returns each minute that begins `length` minutes in a row of the set.
pub fn MinuteSet.run_starts(self, length: Int) -> MinuteSet {
  require length >= 1
  claim every minute: Int { result.has(minute) == @has_all(minute, minute + length) }

  var starts = MinuteSet.new()
  for i, span in @spans {
    invariant every earlier in starts.spans { i > 0 and earlier.end <= @spans[i - 1].end }
    invariant every minute: Int {
      starts.has(minute)
        == (@has_all(minute, minute + length) and i > 0 and minute < @spans[i - 1].end)
    }

    prove not @has(span.end)
    if span.end - span.start >= length {
      starts.append(Span { start: span.start, end: span.end - length + 1 })
    }
  }

  starts
}

// Says whether the set has a minute from `delay` to `delay + slack` after `start`, and `path` has
// all of those on the way there.
pub spec fn MinuteSet.is_in_reach(
  self,
  start: Int,
  delay: Int,
  slack: Int,
  path: MinuteSet,
) -> Bool {
  any minute in start + delay..=start + delay + slack {
    @has(minute) and path.has_all(start, minute)
  }
}

// Returns each minute from which the set is in reach.
pub fn MinuteSet.approaches(self, delay: Int, slack: Size, path: MinuteSet) -> MinuteSet {
  require delay >= 1
  proved require every minute: Int {
    if @has(minute) { path.has(minute) }
  }

  claim every start: Int { result.has(start) == @is_in_reach(start, delay, slack, path) }

  var found = MinuteSet.new()
  for i, span in @spans {
    // What's found so far is all whose delay is over before the last span's end.
    invariant every earlier in found.spans { i > 0 and earlier.end + delay <= @spans[i - 1].end }
    invariant every start: Int {
      found.has(start)
        == (@is_in_reach(start, delay, slack, path) and i > 0 and start + delay < @spans[i - 1].end)
    }

    earliest = path.unbroken_since(span.start)
    proof reach_of_span(self, i, delay, slack, path, earliest)
    if span.end - earliest <= delay { continue }

    var start = max(earliest, span.start - delay - slack)
    if i > 0 { start = max(start, @spans[i - 1].end - delay) }
    found.append(Span { start, end: span.end - delay })
  }

  found
}

// Collects the set's minutes from `start` on, until it has `wanted` of them or reaches `end`.
// Returns where it stopped, how many it has, and how many runs they came from.
pub fn MinuteSet.collect(self, start: Minute, end: Minute, wanted: Int) -> (Minute, Int, Int) {
  proved require wanted >= 1 and start <= end
  claim start <= result.0 <= end
  claim result.1 == @count(start, result.0) and result.1 <= wanted
  claim result.2 == @count_runs(start, result.0)
  claim if result.1 == wanted { @has(result.0 - 1) } else { result.0 == end }

  var now = start, collected = 0, runs = 0
  for i in @first_span_after(start)..@spans.size {
    invariant start <= now <= end and collected == @count(start, now) and collected < wanted
    invariant runs == @count_runs(start, now) and (now == start or now == end or not @has(now))
    invariant now == end or every j, span in @spans { (j < i) == (span.end <= now) }

    first = max(@spans[i].start, now)
    if first >= end { break }
    taken = min(min(@spans[i].end, end) - first, wanted - collected)
    proof count_over_gap(self, start, now, first)
    proof count_over_run(self, start, first, first + taken)
    now = first + taken
    collected += taken
    runs += 1
    if collected == wanted { return (now, collected, runs) }
  }

  proof count_over_gap(self, start, now, end)  // The set has nothing more before `end`.
  (end, collected, runs)
}

// Returns the position of the first span that isn't over by `minute`.
fn MinuteSet.first_span_after(self, minute: Minute) -> Size {
  claim result <= @spans.size
  claim every i, span in @spans { (i < result) == (span.end <= minute) }

  @spans.partition_point(span => span.end <= minute)
}
