// The proof that loading a snapshot gives back all that was saved. The server never calls this.
import ./manifest { Manifest }
import ./names { Name }
import ./registry { Registry }
import ./vessel { Stack }

// Whether both have the same manifests, each with the same vessel, table, versions and limits.
spec fn have_same_manifests(a: Registry, b: Registry) -> Bool {
  every name: Name { holds_copy(a, name, b.manifests.get(name)) }
}

spec fn holds_copy(loaded: Registry, name: Name, original: Manifest?) -> Bool {
  whole = original else return not loaded.manifests.has(name)
  loaded.manifests.get(name) is some(found)
    and found.is_as_of(whole, whole.history.size, whole.limit_changes.size)
    and found.stowage.vessel.is_built_like(whole.stowage.vessel)
    and every stack: Stack {
      found.stowage.vessel.limit(stack) == whole.stowage.vessel.limit(stack)
    }
}

// What the state machine does at a shutdown and the next start, leaving out the disk.
pub fn save_and_load(saved: Registry) -> Registry {
  claim same as rebuild

  var loaded = registry.new()
  saved.each_row(row => loaded.restore(row))
  loaded
}

// **Snapshots are whole, and always load.** This has its loops in view, so that they can have
// invariants. The claim above carries what's proved here over to `each_row`.
fn rebuild(saved: Registry) -> Registry {
  claim have_same_manifests(result, saved)
  claim never panics
  claim terminates

  var loaded = registry.new()
  for name, original in saved.manifests {
    invariant every other: Name {
      holds_copy(loaded, other, if _rest.has(other) { none } else { saved.manifests.get(other) })
    }

    spec before = loaded
    loaded.restore(:create(name, original.first_vessel(), original.stowage.table))
    var version = 0, count = 0
    while version < original.history.size or count < original.limit_changes.size {
      invariant loaded.manifests.get(name) is some(found)
        and found.is_as_of(original, version, count)
      invariant every other: Name {
        other == name or identical(loaded.manifests.get(other), before.manifests.get(other))
      }

      decreases original.history.size - version + original.limit_changes.size - count

      spec earlier = loaded.manifests[name]
      if original.limit_changes.get(count) is some(change) and change.version == version {
        proof manifest.limit_is_allowed(earlier, original, version, count)
        loaded.restore(:limit(name, change.stack, change.kilos))
        proof manifest.limit_is_the_same(earlier, loaded.manifests[name], original, version, count)
        count += 1
      } else {
        proof manifest.next_is_accepted(earlier, original, version, count)
        loaded.restore(:amend(name, original.history[version].amendment))
        proof manifest.next_is_the_same(earlier, loaded.manifests[name], original, version, count)
        version += 1
      }
    }

    proof manifest.ends_with_same_limits(loaded.manifests[name], original)
  }

  loaded
}
