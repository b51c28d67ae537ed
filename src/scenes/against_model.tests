// Long runs of requests, in which the server has to give the replies that model.tests does.
import random
import server/scenarios { write_file }
import ../main {
  Stop, agreed_reply, create_with_model, expect_models_manifest, expect_models_reply, restart_after,
  with_server,
}
import ../model { Ask, Edits, Limit, Position, aurora }

with scenarios

type Offset = Int where -3 <= it <= 1  // from the current version

type Step =
  | amend(Edits)
  | amend_other_version(Offset, Edits)
  | get(Offset)
  | rules
  | limit(Position, Limit, was: Limit?)
  | restart(Stop)

test "the server gives the same replies as a plain model" (steps: List<Step>) {
  with_server(() => {
    var plain = create_with_model("0", aurora), restarts = 0
    for number, step in steps {
      ask: Ask = match step {
        :amend(changes) => :amend(number % 2, number, plain.version(), changes)
        :amend_other_version(offset, changes) =>
          :amend(number % 2, number, max(plain.version() + offset, 0), changes)
        :get(offset) => :get(max(plain.version() + offset, 0))
        :rules => :rules
        :limit(position, kilos, was) => :limit(position, kilos, was)
        :restart(stop) => {
          restart_after(stop)
          restarts += 1
          :get(none)
        }
      }

      expect_models_reply("{restarts}", edit plain, ask)
    }
  })
}

// Short runs leave the vessel nearly empty, so this one goes on until every refusal is common.
test "the server still matches the model after many amendments" {
  with_server(() => {
    var plain = create_with_model("clerk", aurora), rng = random.new(each(0..5)), replies = ""
    for number in 0..300 {
      ask = model.random_amendment(edit rng, 0, number, plain.version())
      replies.add(agreed_reply("clerk", edit plain, ask))
    }

    for word in ["ACCEPTED", "occupied", "overweight", "segregation"] {
      expect replies.contains(word)
    }

    restart_after(:shutdown)
    for version in 0..=plain.version() {
      for ask in [Ask.get(version), Ask.amend(1, 0, version, [(0, :move(18))])] {
        expect_models_reply("reader", edit plain, ask)
      }
    }
  })
}

test "the server matches the model on restows, and on every version and base after them" {
  with_server(() => {
    var plain = create_with_model("clerk", aurora), rng = random.new(each(0..5)), replies = ""
    for number in 0..400 {
      ask = plain.random_restow(edit rng, number)
      replies.add(agreed_reply("clerk", edit plain, ask))
    }

    for word in ["ACCEPTED", "no_such_slot", "occupied", "overweight", "segregation"] {
      expect replies.contains(word)
    }

    restart_after(:crash)
    for version in 0..plain.version() {
      expect_models_reply("reader", edit plain, :get(version))
      expect_models_reply("reader", edit plain, :amend(1, 0, version, [(0, :remove)]))
    }
  })
}

test "two manifests match the model as their limits change between restows and restarts" {
  with_server(() => {
    var rng = random.new(each(0..5)), replies = ""
    var fleet = ["aurora", "borealis"].map(name => {
      create_with_model("planner", model.Plan { ..aurora, name })
    })

    for run, stop in [Stop.shutdown, Stop.crash, Stop.shutdown, Stop.power_failure] {
      for number in 0..100 {
        edit plain = fleet[rng.below(2)]
        ask = if rng.below(3) == 0 {
          plain.plan.random_limit(edit rng)
        } else {
          plain.random_restow(edit rng, number)
        }

        replies.add(agreed_reply("clerk{run}", edit plain, ask))
      }

      restart_after(stop)
      for edit plain in fleet { expect_models_manifest("reader{run}", edit plain) }
    }

    for word in ["ACCEPTED", "LIMITED", "ERR limit_changed", "ERR overweight"] {
      expect replies.contains(word)
    }
  })
}

// Each run of the server has a new table, creates two more manifests, and amends all of them.
test "several manifests each keep their own versions, limits and table over restarts" (
  seed: Int,
  stops: [Stop; 3],
) {
  with_server(() => {
    var rng = random.new(seed), fleet = List<model.Model>(), forbidden = aurora.forbidden
    for run, stop in stops {
      for name in ["north{run}", "south{run}"] {
        plan = model.random_plan(edit rng, name, forbidden)
        fleet.push(create_with_model("clerk{run}", plan))
      }

      for number in 0..20 * fleet.size {
        edit plain = fleet[rng.below(fleet.size)]
        ask = model.random_amendment(edit rng, run, number, plain.version())
        expect_models_reply("clerk{run}", edit plain, ask)
      }

      forbidden = model.random_pairs(edit rng)
      write_file("table.txt", model.table_file(forbidden))
      restart_after(stop)
      for edit plain in fleet { expect_models_manifest("reader{run}", edit plain) }
    }
  })
}
