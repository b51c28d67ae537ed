// The state machine keeps its Registry to itself, so these clerks share one through a port, where
// `always` can look at it between any two of their steps.
import random
import sim
import tasks
import ./model { Cargo, aurora }
import ./reloading
import ./requests

shared port Desk = SharedRegistry { submit, current, limits }

type SharedRegistry { registry: Registry = new(), accepted: Int = 0 }

fn SharedRegistry.submit(edit self, line: Str) {
  request = requests.parse(line) catch _ { panic("not a request") }
  match request {
    :create(name, vessel) => {
      table = segregation.parse(model.table_file(aurora.forbidden)) catch _ { panic("not a table") }
      _ = @registry.execute(:create(name, vessel, table)) catch _ { panic("it wasn't created") }
    }
    :amend(name, amendment) => {
      _ = @registry.execute(:amend(name, amendment)) catch _ { return }
      @accepted += 1
    }
    :limit(name, stack, kilos, was) => {
      _ = @registry.execute(:limit(name, stack, kilos, was)) catch _ { return }
    }
    :get(_, _) | :rules(_) => panic("not a command")
  }
}

// The current version, and the number of amendments that were reported as accepted.
fn SharedRegistry.current(self) -> (Edition, Int) {
  query = Query { name: "aurora", subject: :edition(none), max_lines: 5 }
  :found(edition) = @registry.look_up(query) else panic("no manifest")
  (edition, @accepted)
}

// The limits that differ from the usual one, as RULES would show them.
fn SharedRegistry.limits(self) -> List<((Int, Int), Int)> {
  query = Query { name: "aurora", subject: :rules, max_lines: 6 }
  :rules(shown) = @registry.look_up(query) else panic("no manifest")
  shown.own_limits.map(own => ((Int(own.bay), Int(own.row)), Int(own.kilos)))
}

fn is_safe_and_counted() -> Bool {
  (edition, accepted) = Desk.current()
  cargo = edition.containers.map((id, container) => Cargo {
    id,
    slot: (container.slot.stack.bay, container.slot.stack.row, container.slot.tier),
    kilos: container.weight,
    class: model.classes.find(container.hazard.code) else panic("not a class"),
  })

  plan = model.Plan { ..aurora, own_limits: Desk.limits() }
  plan.danger(cargo) is none and edition.version == accepted
}

fn work_as_clerk(clerk: Int) {
  var rng = random.new(Sim.below(1000))
  for number in 0..40 {
    base = Desk.current().0.version
    _ = tasks.sleep(1ms * rng.below(3))  // Other clerks may amend meanwhile.
    Desk.submit(model.random_amendment(edit rng, clerk, number, base).line())
  }
}

test "weights and segregation hold at every step of a race" with Desk = SharedRegistry {} {
  Desk.submit(aurora.create_request())
  for ask in model.first_cargo { Desk.submit(ask.line()) }

  always(is_safe_and_counted, () => {
    simulate(only: [], () => _ = tasks.map_index(3, clerk => work_as_clerk(clerk)))
  })

  expect Desk.current().1 > model.first_cargo.size
  expect Desk.limits() == aurora.own_limits
}

fn work_as_officer() {
  var rng = random.new(Sim.below(1000))
  for _ in 0..40 {
    _ = tasks.sleep(1ms * rng.below(3))
    Desk.submit(aurora.random_limit(edit rng).line())
  }
}

test "no stack is over its limit at any step of a race with an officer"
    with Desk = SharedRegistry {} {
  Desk.submit(aurora.create_request())
  for ask in model.first_cargo { Desk.submit(ask.line()) }

  always(is_safe_and_counted, () => {
    simulate(only: [], () => {
      _ = tasks.map_index(3, i => if i == 0 { work_as_officer() } else { work_as_clerk(i) })
    })
  })

  expect Desk.limits() != aurora.own_limits
}

test "a snapshot loads though a version is too heavy for both the first limit and the last" {
  var desk = SharedRegistry {}
  stack = Stack { bay: 1, row: 1 }
  desk.submit("CREATE aurora 1 1 1 10")
  _ = desk.registry.execute(:limit("aurora", stack, 50, none))
  desk.submit("AMEND aurora ann 1 0 ADD A 1-1-1 50 none")
  desk.submit("AMEND aurora ann 2 1 WEIGHT A 5")
  for kilos in [7, 5] {
    _ = desk.registry.execute(:limit("aurora", stack, kilos, none))
  }

  expect desk.accepted == 2
  expect reloading.save_and_load(desk.registry) == desk.registry
}
