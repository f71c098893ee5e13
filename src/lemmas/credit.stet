// The steps that the proofs about credit take. Nothing here runs.
part of credit

// Handing out one moment's hours.

proof fn one_more_stint(stints: [Stint], at: Int, tick: Int) {
  require 0 <= at < stints.size

  spec before = entries_at(stints[..at], tick)
  spec after = entries_at(stints[..at + 1], tick)
  spec entry = Entry { key: stints[at].key, hours: hours_at(stints[at], tick) }
  claim overlaps.combined(after) == overlaps.combined(before) + overlaps.extra(entry, before)
  claim every key: JobKey? {
    overlaps.peak(after, key) == max(
      overlaps.peak(before, key),
      if key is not none and key == entry.key { entry.hours } else { 0 },
    )
  }
}

proof fn later_stints_take_nothing(stints: [Stint], at: Int, end: Int, tick: Int) {
  require 0 <= at <= end <= stints.size
  decreases end
  claim overlaps.combined(entries_at(stints[..at], tick))
    <= overlaps.combined(entries_at(stints[..end], tick))

  if at < end { later_stints_take_nothing(stints, at, end - 1, tick) }
}

// Adding up work over time.

// While no stint's hours change, work adds up at one rate.
pub proof fn steady_work(stints: [Stint], full_time: FullTimeHours, from: Int, to: Int) {
  require 0 <= from <= to
  require every tick in from..to {
    every stint in stints { hours_at(stint, tick) == hours_at(stint, from) }
  }

  decreases to
  claim work_before(stints, full_time, to)
    == work_before(stints, full_time, from) + (to - from) * rate_at(stints, full_time, from)

  if from < to { steady_work(stints, full_time, from, to - 1) }
}

pub proof fn idle_work(stints: [Stint], full_time: FullTimeHours, from: Int, to: Int) {
  require 0 <= from <= to
  require every stint in stints {
    stint.hours == 0 or max(stint.span.from, from) >= min(stint.span.to, to)
  }

  decreases to
  claim work_before(stints, full_time, to) == work_before(stints, full_time, from)

  if from < to {
    idle_work(stints, full_time, from, to - 1)
    overlaps.idle_entries_add_nothing(entries_at(stints, to - 1))  // The last tick is idle too.
  }
}

// No stint is credited with more than it would earn alone.
pub proof fn share_is_its_own(stints: [Stint], at: Int, full_time: FullTimeHours) {
  require 0 <= at < stints.size
  claim share_of(stints, at, full_time) <= earned([stints[at]], full_time)

  adds_at_most_its_work(stints, at, full_time, end_of_time)
}

proof fn adds_at_most_its_work(stints: [Stint], at: Int, full_time: FullTimeHours, end: Int) {
  require 0 <= at < stints.size
  decreases end
  claim 0 <= added_before(stints, at, full_time, end) <= work_before([stints[at]], full_time, end)

  if end > 0 { adds_at_most_its_work(stints, at, full_time, end - 1) }
}

// Comparing two lists of stints.

pub proof fn more_hours_earn_no_less(more: [Stint], fewer: [Stint], full_time: FullTimeHours) {
  require covers(more, fewer)
  claim earned(fewer, full_time) <= earned(more, full_time)

  more_work(more, fewer, full_time, end_of_time)  // It holds a tick at a time.
}

// Whether `more` has at least as many hours as `fewer` at every moment.
pub spec fn covers(more: [Stint], fewer: [Stint]) -> Bool {
  every tick: Tick {
    overlaps.combined(entries_at(fewer, tick)) <= overlaps.combined(entries_at(more, tick))
  }
}

proof fn more_work(more: [Stint], fewer: [Stint], full_time: FullTimeHours, end: Int) {
  require covers(more, fewer), end <= end_of_time
  decreases end
  claim work_before(fewer, full_time, end) <= work_before(more, full_time, end)

  if end > 0 { more_work(more, fewer, full_time, end - 1) }
}

pub proof fn longer_stints_earn_no_less(
  longer: [Stint],
  shorter: [Stint],
  full_time: FullTimeHours,
) {
  require longer.size == shorter.size
  require every at in 0..longer.size {
    longer[at].key == shorter[at].key and includes(longer[at], shorter[at])
  }

  claim earned(shorter, full_time) <= earned(longer, full_time)

  prove every tick: Tick {
    overlaps.combined(entries_at(shorter, tick)) <= overlaps.combined(entries_at(longer, tick))
  } by {
    overlaps.more_hours_add_no_less(
      entries_at(longer, tick),
      entries_at(shorter, tick),
      longer.size,
    )
  }

  more_hours_earn_no_less(longer, shorter, full_time)  // What holds at each moment holds in all.
}

// Whether `longer` has all the work that `shorter` has.
pub spec fn includes(longer: Stint, shorter: Stint) -> Bool {
  shorter.span.from >= shorter.span.to
    or (longer.span.from <= shorter.span.from
      and shorter.span.to <= longer.span.to
      and shorter.hours <= longer.hours)
}
