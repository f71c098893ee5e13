// How the hours of entries that overlap combine, for the claims about months.
import ./credit { JobKey }

// An entry's hours at one time, in hundredths of an hour a week.
pub spec data Entry { key: JobKey?, hours: Int }

// The most hours that any entry of this job has. An entry with no key shares its job with no other.
pub spec fn peak(entries: [Entry], key: JobKey?) -> Int {
  claim result >= 0
  claim key is none or every entry in entries { entry.key != key or entry.hours <= result }
  claim result == 0
    or (key is not none and any entry in entries { entry.key == key and entry.hours == result })

  last = entries.last() else return 0
  earlier = peak(entries[..entries.size - 1], key)
  if key is not none and last.key == key { max(earlier, last.hours) } else { earlier }
}

// The hours that an entry has beyond the other entries of its job.
pub spec fn extra(entry: Entry, others: [Entry]) -> Int {
  max(entry.hours - peak(others, entry.key), 0)
}

// Different jobs add up, and each counts once, at the most hours that any of its entries has.
pub spec fn combined(entries: [Entry]) -> Int {
  claim result >= 0

  last = entries.last() else return 0
  earlier = entries[..entries.size - 1]
  combined(earlier) + extra(last, earlier)
}

// Wherever an entry is listed, it adds just the hours that it has beyond the others of its job.
pub proof fn adds_its_extra(entries: [Entry], at: Int) {
  require 0 <= at < entries.size
  decreases entries.size
  claim combined(entries) == combined(entries.without(at)) + extra(entries[at], entries.without(at))

  if at < entries.size - 1 { adds_its_extra(entries[..entries.size - 1], at) }
}

pub proof fn idle_entries_add_nothing(entries: [Entry]) {
  require every entry in entries { entry.hours == 0 }
  claim combined(entries) == 0
}

pub proof fn different_jobs_add_up(entries: [Entry]) {
  require every entry in entries { entry.hours >= 0 }
  require every at, entry in entries {
    entry.key is none or every earlier in 0..at { entries[earlier].key != entry.key }
  }

  decreases entries.size
  claim combined(entries) == entries.sum(entry => entry.hours)

  if entries.size > 0 { different_jobs_add_up(entries[..entries.size - 1]) }
}

// The two lists may differ only before `end`.
pub proof fn more_hours_add_no_less(more: [Entry], fewer: [Entry], end: Int) {
  require more.size == fewer.size, 0 <= end <= more.size
  require every at in 0..end {
    more[at].key == fewer[at].key and more[at].hours >= fewer[at].hours
  }

  require every at in end..more.size { more[at] == fewer[at] }
  decreases end
  claim combined(fewer) <= combined(more)

  if end > 0 {
    // Raise one entry at a time.
    spec raised = fewer.with_item_at(end - 1, more[end - 1])
    adds_its_extra(fewer, end - 1)
    adds_its_extra(raised, end - 1)
    more_hours_add_no_less(more, raised, end - 1)
  }
}
