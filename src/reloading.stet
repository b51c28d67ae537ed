// The proof that loading a snapshot gives back all that was saved. The server never calls this.
import ./history { replay }
import ./limit_history { LimitChange, limit_for }
import ./manifest { Manifest }
import ./names { Name }
import ./registry { Registry }
import ./stowage { part_is_lighter }
import ./vessel { Stack, Vessel }

// Whether both have the same manifests, each with the same vessel, table, versions and limits.
spec fn have_same_manifests(a: Registry, b: Registry) -> Bool {
  every name: Name { holds_copy(a, name, b.manifests.get(name)) }
}

spec fn holds_copy(loaded: Registry, name: Name, original: Manifest?) -> Bool {
  whole = original else return not loaded.manifests.has(name)
  loaded.manifests.get(name) is some(found)
    and is_as_of(found, whole, whole.history.size, whole.limit_changes.size)
    and found.stowage.vessel.is_built_like(whole.stowage.vessel)
    and every stack: Stack {
      found.stowage.vessel.limit(stack) == whole.stowage.vessel.limit(stack)
    }
}

// What the state machine does at a shutdown and the next start, leaving out the disk.
pub fn save_and_load(saved: Registry) -> Registry {
  claim same as rebuild

  var loaded = registry.new()
  saved.each_row(row => loaded.restore(row))
  loaded
}

// **Snapshots are whole, and always load.** This has its loops in view, so that they can have
// invariants. The claim above carries what's proved here over to `each_row`.
fn rebuild(saved: Registry) -> Registry {
  claim have_same_manifests(result, saved)
  claim never panics
  claim terminates

  var loaded = registry.new()
  for name, original in saved.manifests {
    invariant every other: Name {
      holds_copy(loaded, other, if _rest.has(other) { none } else { saved.manifests.get(other) })
    }

    spec before = loaded
    loaded.restore(:create(name, original.first_vessel(), original.stowage.table))
    var version = 0, count = 0
    while version < original.history.size or count < original.limit_changes.size {
      invariant loaded.manifests.get(name) is some(found)
        and is_as_of(found, original, version, count)
      invariant every other: Name {
        other == name or identical(loaded.manifests.get(other), before.manifests.get(other))
      }

      decreases original.history.size - version + original.limit_changes.size - count

      spec earlier = loaded.manifests[name]
      if original.limit_changes.get(count) is some(change) and change.version == version {
        proof limit_is_allowed(earlier, original, version, count)
        loaded.restore(:limit(name, change.stack, change.kilos, none))
        proof limit_is_the_same(earlier, loaded.manifests[name], original, version, count)
        count += 1
      } else {
        proof next_is_accepted(earlier, original, version, count)
        loaded.restore(:amend(name, original.history[version].amendment))
        proof next_is_the_same(earlier, loaded.manifests[name], original, version, count)
        version += 1
      }
    }

    proof ends_with_same_limits(loaded.manifests[name], original)
  }

  loaded
}

// ## Lemmas

// Whether `earlier` is `later` as it was at that version, after that many changes of limit.
spec fn is_as_of(earlier: Manifest, later: Manifest, version: Int, count: Int) -> Bool {
  0 <= version <= later.history.size
    and 0 <= count <= later.limit_changes.size
    and (count == later.limit_changes.size or later.limit_changes[count].version >= version)
    and earlier.history == later.history[..version]
    and earlier.limit_changes == later.limit_changes[..count]
    and identical(earlier.first_vessel(), later.first_vessel())
    and identical(earlier.stowage.table, later.stowage.table)
}

// Whether a change of limit came next, and not an amendment.
spec fn was_limited_at(whole: Manifest, version: Int, count: Int) -> Bool {
  0 <= count < whole.limit_changes.size and whole.limit_changes[count].version == version
}

// An amendment in the history is accepted again by the version and the limits that it first met.
proof fn next_is_accepted(earlier: Manifest, later: Manifest, version: Int, count: Int) {
  require is_as_of(earlier, later, version, count) and version < later.history.size
  require not was_limited_at(later, version, count)
  claim earlier.accepts(later.history[version].amendment)

  prove later.was_safe(replay(later.history[..version + 1]), version + 1)
  prove every stack: Stack {
    limit_for(later.first_vessel(), later.limit_changes, version + 1, stack)
      == earlier.stowage.vessel.limit(stack)
  } by {
    later_limits_dont_apply(later.first_vessel(), later.limit_changes, count, version + 1, stack)
  }
}

// It then makes the version that it made the first time.
proof fn next_is_the_same(
  earlier: Manifest,
  next: Manifest,
  later: Manifest,
  version: Int,
  count: Int,
) {
  require is_as_of(earlier, later, version, count) and version < later.history.size
  require not was_limited_at(later, version, count)
  require next.follows(earlier, later.history[version].amendment)
  claim is_as_of(next, later, version + 1, count)
}

// A change of limit is allowed again by the version that it first met.
proof fn limit_is_allowed(earlier: Manifest, later: Manifest, version: Int, count: Int) {
  require is_as_of(earlier, later, version, count) and was_limited_at(later, version, count)
  claim earlier.stowage.allows_limit(
    later.limit_changes[count].stack,
    later.limit_changes[count].kilos,
    none,
  )

  spec then = replay(later.history[..version])
  part_is_lighter(SpecMap.of(earlier.stowage.containers), then, later.limit_changes[count].stack)
}

// It then leaves the manifest as it did the first time.
proof fn limit_is_the_same(
  earlier: Manifest,
  next: Manifest,
  later: Manifest,
  version: Int,
  count: Int,
) {
  require is_as_of(earlier, later, version, count) and was_limited_at(later, version, count)
  require next.is_limited(
    earlier,
    later.limit_changes[count].stack,
    later.limit_changes[count].kilos,
  )
  claim is_as_of(next, later, version, count + 1)
}

// With all of its history, it has the same size and the same limits as well.
proof fn ends_with_same_limits(loaded: Manifest, whole: Manifest) {
  require is_as_of(loaded, whole, whole.history.size, whole.limit_changes.size)
  claim loaded.stowage.vessel.is_built_like(whole.stowage.vessel)
  claim every stack: Stack {
    loaded.stowage.vessel.limit(stack) == whole.stowage.vessel.limit(stack)
  }
}

// Changes that came after a version was made have no bearing on it.
proof fn later_limits_dont_apply(
  first: Vessel,
  changes: [LimitChange],
  count: Int,
  version: Int,
  stack: Stack,
) {
  require 0 <= count <= changes.size
  require every at in count..changes.size { changes[at].version >= version }
  claim limit_for(first, changes, version, stack)
    == limit_for(first, changes[..count], version, stack)

  if count < changes.size {
    later_limits_dont_apply(first, changes[..changes.size - 1], count, version, stack)
  }
}
