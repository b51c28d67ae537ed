import ./amendments { Change, Step }

fn slot(bay: Int, row: Int, tier: Int) -> Slot { Slot.at(bay, row, tier) else panic("not a slot") }

fn amendment(base: Version, id: ContainerId, change: Change) -> Amendment {
  several(base, [(id, change)])
}

fn several(base: Version, changes: [(ContainerId, Change)]) -> Amendment {
  steps = changes.map(((id, change)) => Step { id, change })
  Amendment { clerk: "ann", number: 1, base, steps }
}

// Version 2, with fuel in one bay and harmless cargo in the next. Each stack holds 100 kg.
fn with_two_aboard() -> Manifest {
  table = segregation.parse("3: 5.1\nEND") catch _ { panic("not a table") }
  var manifest = Manifest(Vessel { bays: 3, rows: 1, tiers: 2, usual_limit: 100 }, table)
  fuel = Container { slot: slot(1, 1, 1), weight: 60, hazard: :flammable_liquid }
  toys = Container { slot: slot(2, 1, 1), weight: 50, hazard: :harmless }
  manifest.amend(amendment(0, "FUEL", :add(fuel)))
  manifest.amend(amendment(1, "TOYS", :add(toys)))
  manifest
}

test "each kind of amendment changes one thing, and raises the version by one" {
  var manifest = with_two_aboard()
  manifest.amend(amendment(2, "TOYS", :move(slot(3, 1, 2))))
  manifest.amend(amendment(3, "TOYS", :set_weight(100)))
  manifest.amend(amendment(4, "TOYS", :set_hazard(:oxidizer)))
  expect manifest.version() == 5
  expect manifest.stowage.containers["TOYS"]
    == Container { slot: slot(3, 1, 2), weight: 100, hazard: :oxidizer }
}

test "each refusal gives its reason, and changes nothing" {
  var manifest = with_two_aboard()
  again = Container { slot: slot(3, 1, 1), weight: 1, hazard: :harmless }
  expect manifest.amend(amendment(2, "TOYS", :add(again))) fails :faulty(_, :already_aboard(_))
  expect manifest.amend(amendment(2, "RICE", :set_weight(1))) fails :faulty(_, :no_such_container)
  expect manifest.amend(amendment(2, "TOYS", :move(slot(1, 1, 1)))) fails :faulty(
    _,
    :unsafe(:occupied(_, _)),
  )
  expect manifest.amend(amendment(2, "TOYS", :move(slot(1, 1, 2)))) fails :faulty(
    _,
    :unsafe(:overweight(_, 110, 100)),
  )
  expect manifest.amend(amendment(2, "TOYS", :set_weight(101))) fails :faulty(
    _,
    :unsafe(:overweight(_, 101, 100)),
  )
  expect manifest.amend(amendment(2, "TOYS", :set_hazard(:oxidizer))) fails :faulty(
    _,
    :unsafe(:segregation(_, :flammable_liquid)),
  )
  expect manifest == with_two_aboard()
}

test "several changes make one version, and only their result has to be safe" {
  var manifest = with_two_aboard()
  manifest.amend(several(2, [
    ("TOYS", :move(slot(1, 1, 1))),
    ("TOYS", :set_hazard(:oxidizer)),
    ("FUEL", :move(slot(99, 40, 30))),
    ("FUEL", :set_weight(1000)),
    ("FUEL", :move(slot(3, 1, 1))),
    ("FUEL", :set_weight(100)),
  ]))
  expect manifest.version() == 3
  expect manifest.stowage.containers == Map.of_pairs([
    ("TOYS", Container { slot: slot(1, 1, 1), weight: 50, hazard: :oxidizer }),
    ("FUEL", Container { slot: slot(3, 1, 1), weight: 100, hazard: :flammable_liquid }),
  ])
  expect refusal_at(manifest, 2) == (3, [slot(1, 1, 1), slot(2, 1, 1), slot(3, 1, 1)])
}

test "containers are put back in order of first mention, and a refusal keeps no earlier change" {
  var manifest = with_two_aboard()
  free = slot(3, 1, 1)
  clash = several(2, [("TOYS", :set_weight(1)), ("FUEL", :move(free)), ("TOYS", :move(free))])
  expect manifest.amend(clash) fails :faulty("FUEL", :unsafe(:occupied(_, "TOYS")))
  expect manifest == with_two_aboard()
}

// The version and the slots that a clerk with this base is told, or none if they're accepted.
fn refusal_at(manifest: Manifest, base: Version) -> (Version, List<Slot>)? {
  manifest.check(amendment(base, "FUEL", :set_weight(1))) catch refusal {
    :stale(current, changed) = refusal else panic("it isn't refused as stale")
    var slots = List<Slot>()
    changed.each(touched => slots.push(touched))
    return (current, slots)
  }

  none
}

test "a stale amendment is told each slot that changed since, even if it changed back" {
  var manifest = with_two_aboard()
  manifest.amend(amendment(2, "TOYS", :move(slot(3, 1, 1))))
  manifest.amend(amendment(3, "TOYS", :move(slot(2, 1, 1))))
  expect refusal_at(manifest, 0) == (4, [slot(1, 1, 1), slot(2, 1, 1), slot(3, 1, 1)])
  expect refusal_at(manifest, 2) == (4, [slot(2, 1, 1), slot(3, 1, 1)])
  expect refusal_at(manifest, 4) is none
}

test "a base in the future is refused too" {
  expect refusal_at(with_two_aboard(), each(3, Int.max_value())) == (2, [])
}

test "each version reads as it did when it was current" {
  var manifest = with_two_aboard()
  second = copy manifest.stowage.containers
  manifest.amend(amendment(2, "FUEL", :set_weight(70)))
  expect manifest.containers_at(0)?.keys() == []
  expect manifest.containers_at(1)?.keys() == ["FUEL"]
  expect manifest.containers_at(2) == second
  expect manifest.containers_at(3)?.get("FUEL")?.weight == 70
  expect manifest.containers_at(4) is none
}

test "each version is counted as it was, whatever was added or altered since" {
  var manifest = with_two_aboard()
  rice = Container { slot: slot(3, 1, 1), weight: 1, hazard: :harmless }
  manifest.amend(amendment(2, "FUEL", :set_weight(70)))
  manifest.amend(amendment(3, "RICE", :add(rice)))
  for version, count in [0, 1, 2, 2, 3] { expect manifest.count_at(version) == count }

  expect manifest.count_at(5) is none
}

test "an earlier version leaves out what was removed before it, and has what was removed since" {
  var manifest = with_two_aboard(), versions = List<Containers>()
  rice = Container { slot: slot(1, 1, 1), weight: 1, hazard: :harmless }
  restows: [List<(ContainerId, Change)>] = [
    [("RICE", :add(rice)), ("FUEL", :remove)],
    [("RICE", :move(slot(2, 1, 1))), ("TOYS", :move(slot(1, 1, 1)))],
    [("TOYS", :remove), ("FUEL", :add(rice))],
    [("RICE", :remove), ("FUEL", :remove)],
    [("TOYS", :add(rice))],
  ]
  for changes in restows {
    manifest.amend(several(manifest.version(), changes))
    versions.push(manifest.stowage.containers)
  }

  for at, containers in versions {
    expect manifest.containers_at(at + 3) == containers
    expect manifest.count_at(at + 3) == containers.size
  }
}

test "a new limit applies to later amendments, and leaves the versions and the first vessel alone" {
  var manifest = with_two_aboard()
  stack = slot(1, 1, 1).stack
  manifest.amend(amendment(2, "FUEL", :set_weight(10)))
  manifest.set_limit(stack, 200)
  manifest.set_limit(stack, 20)
  expect manifest.amend(amendment(3, "FUEL", :set_weight(21))) fails :faulty(
    _,
    :unsafe(:overweight(_, 21, 20)),
  )
  expect manifest.version() == 3
  expect manifest.containers_at(2) == with_two_aboard().stowage.containers
  expect manifest.first_vessel() == with_two_aboard().stowage.vessel
  expect manifest.limit_changes.map(change => (change.version, change.kilos)) == [(3, 200), (3, 20)]
}

test "a limit that's refused changes nothing" {
  var manifest = with_two_aboard()
  expect manifest.set_limit(slot(1, 1, 1).stack, 59) fails :overweight(_, 60, 59)
  expect manifest.set_limit(slot(4, 1, 1).stack, 100) fails :no_such_stack
  expect manifest == with_two_aboard()
}
