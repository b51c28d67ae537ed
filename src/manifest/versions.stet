// Reads any version of a manifest from its history.
part of manifest

// Counts a version's containers without building it. Returns none if it doesn't exist yet.
pub fn Manifest.count_at(self, version: Version) -> Size? {
  claim (result is none) == (version > @version())
  claim if result is some(count) { count == replay(@history[..version]).size() }

  if version > @version() { return none }
  if version == 0 { 0 } else { @history[version - 1].count }
}

// Returns none for a version that doesn't exist yet.
pub fn Manifest.containers_at(self, version: Version) -> Containers? {
  claim (result is none) == (version > @version())
  claim if result is some(containers) { SpecMap.of(containers) == replay(@history[..version]) }

  claim if result is some(containers) { @was_safe(SpecMap.of(containers), version) } by {
    if result is some(containers) { same_load_was_safe(self, SpecMap.of(containers), version) }
  }

  claim if result is some(containers) { containers.size == @count_at(version) } by {
    if result is some(containers) {
      same_size(SpecMap.of(containers), replay(@history[..version]))
    }
  }

  if version > @version() { return none }
  if version == @version() {
    var current = copy @stowage.containers
    current.shrink_to_fit()  // A copy has room for as many as were ever aboard.
    return current
  }

  // A slot holds what the latest amendment to touch it left there. Going backward, no room is taken
  // by containers that were removed before this version, which could be a whole vessel's.
  var containers = Containers(), settled = SlotSet()
  for index in reverse 0..version {
    invariant every id: ContainerId {
      replay(@history[..version]).get(id)
        == (unsettled(replay(@history[..index]).get(id), settled) else containers.get(id))
    }

    entry = @history[index]
    proof replay_one_more(@history, index)
    proof touches_just_the_named(self, index)
    entry.add_unsettled(edit containers, settled, proof_only(replay(@history[..index + 1])))
    entry.add_touched(edit settled)
  }

  containers
}
