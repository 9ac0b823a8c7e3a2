// Why a sweep's current parts are those of every interval in its stretch.

part of sweep

// The parts before `next` have begun by the interval `at`, and `current` is those that haven't
// ended.
spec fn has_reached(parts: [Coverage], at: Int, next: Int, current: [Coverage]) -> Bool {
  0 <= next <= parts.size
    and (every i in 0..next { parts[i].first_interval <= at })
    and (every i in next..parts.size { parts[i].first_interval >= at })
    and current == parts[..next].filter(part => part.last_interval >= at)
}

// `current` is the parts of every interval from `at` until one begins or ends.
proof fn nothing_changes_until(
  parts: [Coverage],
  next: Int,
  current: [Coverage],
  at: Int,
  to: Int,
) {
  require 0 <= next <= parts.size, current == parts[..next].filter(part => part.last_interval >= at)
  require every i in 0..next { parts[i].first_interval <= at }
  require every i in next..parts.size { parts[i].first_interval > to }
  require every part in current { part.last_interval >= to }
  claim every interval in at..to + 1 { parts_in(parts, interval) == current }
}

proof fn ended_parts_stay_ended(parts: [Coverage], at: Int, later: Int) {
  require at <= later
  claim parts.filter(part => part.last_interval >= at).filter(part => part.last_interval >= later)
    == parts.filter(part => part.last_interval >= later)
}
