// All of the server's manifests, and the commands and queries that reach them. The state machine
// runs these one at a time, and logs each command before its caller gets an answer.
import server/state_machine
import ./amendments { Amendment, Version }
import ./commands { Command }
import ./manifest { Manifest }
import ./names { Name }
import ./rules { Rules }
import ./segregation
import ./stowage { Containers, LimitFault }
import ./vessel { Stack, Vessel, WeightLimit }

pub type Registry { pub readonly manifests: Map<Name, Manifest> = Map(), is_trimmed: Bool = false }

pub type Refusal =
  | name_taken
  | no_such_manifest
  | amendment(number: Int, step_count: Size, reason: manifest.Refusal)
  | limit(LimitFault)

// A version of a manifest (with none, the current one), or the rules that it's held to.
pub type Subject = edition(Version?) | rules

// `max_lines` is the number of containers, or of stacks' own limits, that the caller has memory
// for.
pub data Query { name: Name, subject: Subject, max_lines: Size }

// One version of a manifest. No amendment made version 0.
pub data Edition { version: Version, made_by: Amendment?, containers: Containers }

pub type Lookup =
  | found(Edition)
  | rules(Rules)
  | no_such_manifest
  | no_such_version(current: Version)
  | too_many_lines(count: Size)

pub fn new() -> Registry { Registry {} }

// A new manifest needs a free name, and an amendment or a limit needs its manifest to accept it.
spec fn Registry.accepts(self, command: Command) -> Bool {
  match command {
    :create(name, _, _) => not @manifests.has(name)
    :amend(name, amendment) => @manifests.get(name) is some(named) and named.accepts(amendment)
    :limit(name, stack, kilos, was) =>
      @manifests.get(name) is some(named) and named.stowage.allows_limit(stack, kilos, was)
  }
}

// Whether a refusal is true of the command, and tells a stale clerk what changed.
spec fn Registry.explains(self, command: Command, refusal: Refusal) -> Bool {
  match command {
    :create(_, _, _) => refusal is :name_taken
    :amend(name, amendment) => {
      named = @manifests.get(name) else return refusal is :no_such_manifest
      refusal is :amendment(number, step_count, reason)
        and number == amendment.number
        and step_count == amendment.steps.size
        and named.reports_staleness(amendment.base, reason)
    }
    :limit(name, stack, kilos, was) => {
      named = @manifests.get(name) else return refusal is :no_such_manifest
      refusal is :limit(fault) and named.stowage.explains(stack, kilos, was, fault)
    }
  }
}

fn refusal_of(amendment: Amendment, take reason: manifest.Refusal) -> Refusal {
  :amendment(amendment.number, amendment.steps.size, reason)
}

// Returns the version that the manifest then has.
pub fn Registry.execute(edit self, command: Command) -> Version fails Refusal {
  spec target = match command {
    :create(name, _, _) | :amend(name, _) | :limit(name, _, _, _) => name
  }

  claim succeeds == (old self).accepts(command)
  claim if fails refusal { (old self).explains(command, refusal) }
  claim never panics

  // It does what it was given: a new manifest is empty, with that vessel and that table.
  claim if succeeds {
    made = @manifests[target]
    match command {
      :create(_, vessel, table) => made.stowage.containers.is_empty()
        and identical(made.stowage.vessel, vessel)
        and identical(made.stowage.table, table)
        and identical(made.first_vessel(), vessel)
        and made.limit_changes.is_empty()
      :amend(_, amendment) => made.follows((old @manifests)[target], amendment)
      :limit(_, stack, kilos, _) => made.is_limited((old @manifests)[target], stack, kilos)
    }
  }

  // A command reaches just the manifest that it names, and a refusal leaves that alone too.
  claim every name: Name {
    (succeeds and name == target) or identical(@manifests.get(name), (old @manifests).get(name))
  }

  // **No limit is undone unseen.** One that names the limit it replaces never replaces another.
  claim if succeeds and command is :limit(_, stack, _, some(was)) {
    (old @manifests)[target].stowage.vessel.limit(stack) == was
  }

  // A manifest is never replaced, an amendment makes the version after its base, and a limit none.
  claim if succeeds {
    @manifests[target].version() == result and match command {
      :create(_, _, _) => result == 0 and not (old @manifests).has(target)
      :amend(_, amendment) =>
        result == amendment.base + 1 and amendment.base == (old @manifests)[target].version()
      :limit(_, _, _, _) => result == (old @manifests)[target].version()
    }
  }

  match command {
    :create(name, vessel, table) => {
      if @manifests.has(name) { fail Refusal.name_taken }
      @manifests[name] = Manifest(vessel, table)
      0
    }
    :amend(name, amendment) => {
      edit amended = @manifests.get(name) else fail Refusal.no_such_manifest
      amended.amend(amendment) catch reason { fail refusal_of(amendment, reason) }
      amended.version()
    }
    :limit(name, stack, kilos, was) => {
      edit limited = @manifests.get(name) else fail Refusal.no_such_manifest
      limited.set_limit(stack, kilos, was) catch fault { fail Refusal.limit(fault) }

      limited.version()
    }
  }
}

// Fails as `execute` would. What's refused here isn't logged, so a lost race costs no disk write.
pub fn Registry.precheck(self, command: Command) fails Refusal {
  claim succeeds == @accepts(command)
  claim if fails refusal { @explains(command, refusal) }
  claim never panics

  match command {
    :create(name, _, _) => if @manifests.has(name) { fail Refusal.name_taken }
    :amend(name, amendment) => {
      amended = @manifests.get(name) else fail Refusal.no_such_manifest
      amended.check(amendment) catch reason { fail refusal_of(amendment, reason) }
    }
    :limit(name, stack, kilos, was) => {
      limited = @manifests.get(name) else fail Refusal.no_such_manifest
      limited.stowage.check_limit(stack, kilos, was) catch fault { fail Refusal.limit(fault) }
    }
  }
}

pub fn Registry.look_up(self, query: Query) -> Lookup {
  // What's found is the version that was asked for, of the manifest that was named.
  claim if result is :found(edition) {
    named = @manifests[query.name]
    query.subject is :edition(version)
      and edition.version == (version else named.version())
      and identical(named.containers_at(edition.version), edition.containers)
      and edition.made_by == named.history.get(edition.version - 1)?.amendment
  }

  // Or it's the rules that this manifest's amendments are checked against.
  claim if result is :rules(shown) {
    stowage = @manifests[query.name].stowage
    query.subject is :rules and shown.are_those_of(stowage.vessel, stowage.table)
  }

  // All that exists is found, unless the caller allows too few lines for what they asked for.
  claim match result {
    :found(edition) => edition.containers.size <= query.max_lines
    :rules(shown) => shown.own_limits.size <= query.max_lines
    :no_such_manifest => not @manifests.has(query.name)
    :no_such_version(current) => current == @manifests[query.name].version()
      and query.subject is :edition(some(n))
      and n > current
    :too_many_lines(count) => {
      named = @manifests[query.name]
      count > query.max_lines and match query.subject {
        :edition(version) => count == named.count_at(version else named.version())
        :rules => count == Rules(named.stowage.vessel, named.stowage.table).own_limits.size
      }
    }
  }

  claim never panics

  wanted = @manifests.get(query.name) else return :no_such_manifest
  match query.subject {
    :edition(version) => find_edition(wanted, version else wanted.version(), query.max_lines)
    :rules => {
      shown = Rules(wanted.stowage.vessel, wanted.stowage.table)
      count = shown.own_limits.size
      if count > query.max_lines { :too_many_lines(count) } else { :rules(shown) }
    }
  }
}

fn find_edition(wanted: Manifest, version: Version, max_lines: Size) -> Lookup {
  aboard = wanted.count_at(version) else return :no_such_version(wanted.version())
  if aboard > max_lines { return :too_many_lines(aboard) }

  containers = wanted.containers_at(version) else panic("it has just been counted")
  made_by = if version == 0 { none } else { wanted.history[version - 1].amendment }
  :found(Edition { version, made_by, containers })
}

// A snapshot is the commands that were accepted, so what's loaded passes the same checks again.
// They keep their order, since each amendment has to meet the limits that it met the first time.
pub Registry is state_machine.InRows {
  Row = Command

  // Frees the spare memory that loading left. That copies every list, so only the first snapshot
  // after a load does it. `trim_manifests` in main.stet relies on this.
  fn begin_rows(edit self) {
    claim every name: Name {
      @manifests.has(name) == (old @manifests).has(name)
        and (not @manifests.has(name) or @manifests[name].is_same_as((old @manifests)[name]))
    }

    if @is_trimmed { return }
    for _, edit loaded in @manifests { loaded.trim() }
    @manifests.shrink_to_fit()
    @is_trimmed = true
  }

  fn each_row(self, save: fn(take Command)) {
    for name, saved in @manifests {
      save(:create(name, saved.first_vessel(), saved.stowage.table))
      var version = 0, count = 0
      while version < saved.history.size or count < saved.limit_changes.size {
        if saved.limit_changes.get(count) is some(change) and change.version == version {
          save(:limit(name, change.stack, change.kilos, none))
          count += 1
        } else {
          save(:amend(name, saved.history[version].amendment))
          version += 1
        }
      }
    }
  }

  fn restore(edit self, row: Command) {
    _ = @execute(row) catch _ { panic("a snapshot holds a command that the rules refuse") }
  }
}
