// The operator's segregation table: which files the server starts on, and which table a manifest
// has.
import random
import server/scenarios { checkpoint, start, wait, write_file }
import ../main {
  Stop, create_with_model, expect_models_reply, one_pair, restart_after, send, two_pairs,
  with_server, with_stopped_server,
}
import ../model { Edit, Id, aurora }

with scenarios

fn expect_table_refused(file: [u8], complaint: Str) {
  with_stopped_server([("table.txt", file)], () => {
    since = checkpoint()
    start([])
    wait(1s)
    expect since.exit_codes() == [2]
    expect since.was_logged(complaint)
  })
}

const no_end = "the segregation table may be cut short, and must end with END"

test "the server won't start with a mistake or no pairs in its segregation table" {
  (file, complaint) = each(
    ("3: 5.1\n8: 4.4\nEND\n", "line 2 of the segregation table"),
    ("# 3: 5.1\nEND\n", "the segregation table has no pairs"),
  )
  expect_table_refused(file, complaint)
}

test "the server won't start without the rules that follow a comment and a lone CR" {
  file = "3: 5.1 # fuel\r8: 4.3\r{each("END\r", "\nEND\n")}"
  expect_table_refused(file, "line 1 of the segregation table has a line break that isn't LF")
}

const sample: [u8] = embed "../../segregation.sample.txt"

test "the server won't start on the sample table if it's cut off in the middle of a rule" {
  (kept, _) = sample.cut_bytes(" 4.3 5.1 5.2 6.2 7\n")
  expect kept.ends_with("\n3: 4.2")
  expect_table_refused(kept, no_end)
}

test "the server won't start unless END comes last in its table, after a pair" {
  (file, complaint) = each(
    ("3: 5.1", no_end),
    ("3: 5.1\r", no_end),
    ("3: 5.1\nEN", no_end),
    ("3: 5.1\n# END", no_end),
    ("END", "the segregation table has no pairs"),
    ("3: 5.1\nEND\n4.1: 8", "line 3 of the segregation table comes after END"),
    ("3: 5.1\nEND\nEND", "line 3 of the segregation table comes after END"),
  )
  expect_table_refused(file, complaint)
}

test "END may have spaces and a comment, and blank lines and comments may follow" {
  file =
    each("3: 5.1\nEND", "3: 5.1\r\nEND", "3: 5.1\r\nEND\r\n", "3: 5.1\n  END # checked\n\n# a note")
  with_server(file, () => {
    expect send("ann", "CREATE v 4 2 3 60000") == "CREATED 0"
    expect send("ann", "RULES v") == "RULES 4 2 3 60000 0 1\n3 5.1"
  })
}

test "a table may forbid none, which an empty slot isn't, and a refusal names the first neighbor" {
  with_server(two_pairs, () => {
    expect send("ann", "CREATE v 4 2 3 60000") == "CREATED 0"
    expect send("ann", "AMEND v ann 1 0 ADD A 3-1-1 9 7 + ADD B 1-2-3 9 7") == "ACCEPTED 1 1"
    expect send("ann", "AMEND v ann 2 1 ADD C 2-1-2 9 none") == "REFUSED 2 segregation 1-2-3 7"
    expect send("ann", "AMEND v ann 3 1 REMOVE B + ADD C 2-1-2 9 none")
      == "REFUSED 3 segregation 3-1-1 7 for C"
    expect send("ann", "AMEND v ann 4 1 ADD C 2-1-2 9 9") == "ACCEPTED 4 2"
  })
}

test "a manifest keeps its table when the operator's file changes" {
  with_server(() => {
    expect send("before", "CREATE earlier 2 2 2 9") == "CREATED 0"
    write_file("table.txt", "3: 8\nEND\n")
    restart_after(each(:shutdown, :crash))
    expect send("after", "CREATE later 2 2 2 9") == "CREATED 0"
    for name in ["earlier", "later"] {
      expect send("after", "AMEND {name} ann 1 0 ADD A 1-1-1 1 3") == "ACCEPTED 1 1"
    }

    expect send("after", "AMEND earlier ann 2 1 ADD B 1-1-2 1 5.1")
      == "REFUSED 2 segregation 1-1-1 3"
    expect send("after", "AMEND later ann 2 1 ADD B 1-1-2 1 5.1") == "ACCEPTED 2 2"
  })
}

test "after a restart, every pair of classes gets the answer that its manifest's table gave" {
  var rng = random.new(1)
  long_lines = model.random_pairs(edit rng).sorted()
  var many_lines = model.random_pairs(edit rng)
  rng.shuffle(edit many_lines)
  with_server(model.table_file(long_lines), () => {
    first = create_with_model("first", model.Plan { ..aurora, forbidden: long_lines })
    write_file("table.txt", model.table_file(many_lines))
    restart_after(:shutdown)
    plan = model.Plan { ..aurora, name: "borealis", forbidden: many_lines }
    var fleet = [first, create_with_model("second", plan)]

    write_file("table.txt", one_pair)
    restart_after(each(Stop.all))
    for edit plain in fleet {
      expect_models_reply("clerk", edit plain, :rules)

      // Container 1 is on top of container 0. It's made harmless before the lower one changes.
      var changes: List<(Id, Edit)> = [(0, :add(0, 1, 0)), (1, :add(1, 1, 0))]
      for below in 0..21 {
        changes.extend([(1, :classify(0)), (0, :classify(below))])
        for above in 0..21 { changes.push((1, :classify(above))) }
      }

      for number, change in changes {
        expect_models_reply("clerk", edit plain, :amend(0, number, plain.version(), [change]))
      }
    }
  })
}
