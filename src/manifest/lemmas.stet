// Steps that the proofs about a manifest use. They promise nothing to other modules.
part of manifest

proof fn same_size(a: Load, b: Load) {
  require a == b
  claim a.size() == b.size()
  decreases a.size() + b.size()

  if a.entry_list().first() is some(entry) { same_size(a.without(entry.key), b.without(entry.key)) }
}

proof fn same_load_was_safe(manifest: Manifest, load: Load, version: Int) {
  require 0 <= version <= manifest.history.size and load == replay(manifest.history[..version])
  claim manifest.was_safe(load, version)

  spec recorded = replay(manifest.history[..version])
  prove manifest.was_safe(recorded, version)
  prove every stack: Stack { stack_weight(load, stack) <= stack_weight(recorded, stack) } by {
    part_is_lighter(load, recorded, stack)
  }
}

// An amendment touches the old and new slots of the containers that it names, and no other's.
proof fn touches_just_the_named(manifest: Manifest, index: Int) {
  spec entry = manifest.history[index]
  spec before = replay(manifest.history[..index])
  spec now = after(before, entry.amendment.steps)

  require 0 <= index < manifest.history.size

  claim every id, container in before {
    entry.touches(container.slot) == is_named(id, entry.amendment.steps)
  }

  claim every id, container in now {
    entry.touches(container.slot) == is_named(id, entry.amendment.steps)
  }

  replay_one_more(manifest.history, index)
  prove entry.is_true_of(before)
  prove manifest.was_safe(before, index)
  prove manifest.was_safe(now, index + 1)
}
