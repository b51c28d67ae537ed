// The record that a manifest keeps of each change of limit, which says what limits a version met.
import ./amendments { Version }
import ./vessel { Stack, Vessel, WeightLimit }

// A limit that a stack was given while this version was current.
pub data LimitChange { version: Version, stack: Stack, kilos: WeightLimit }

// The limit that a stack had when this version was made.
pub spec fn limit_for(first: Vessel, changes: [LimitChange], version: Int, stack: Stack) -> Int {
  last = changes.last() else return first.limit(stack)
  if last.stack == stack and last.version < version { return last.kilos }
  limit_for(first, changes[..changes.size - 1], version, stack)
}

// A limit lasts until it's changed.
pub proof fn limit_lasts(first: Vessel, changes: [LimitChange], version: Int, stack: Stack) {
  require every change in changes { change.version < version }
  claim limit_for(first, changes, version + 1, stack) == limit_for(first, changes, version, stack)

  if changes.size > 0 {
    limit_lasts(first, changes[..changes.size - 1], version, stack)
  }
}
