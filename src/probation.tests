const quick = Policy { writes_to_warn: 2, writes_to_enforce: 3, surge_refusals: 2, surge_window: 3 }

// Takes writes as "." for a new clean record, a digit for that clean record and a letter for the
// record that failed. Returns the first letter of the stage after each one.
fn stages(writes: Str, policy: Policy = quick) -> Text {
  var standing = Standing {}, letters = ""
  for at, write in writes.bytes {
    _ = standing.count(policy, match write {
      '.' => :clean("new-{at}")
      '0'..='9' => :clean("{Char(write)}")
      else => :failed(Failure { record: "{Char(write)}", at: Moment.epoch() })
    })

    letters.add(standing.stage.name[..1])
  }

  letters
}

test "each stage takes its own run of clean writes" { expect stages(".......") == "owwweee" }

test "a failure starts the run again" {
  expect stages(".x.x..") == "ooooow"
  expect stages("....x...") == "owwwwwwe"
}

test "a record adds to a run again once another has, or the run has started again" {
  expect stages("1111") == "oooo"
  expect stages("112212") == "oowwwe"
  expect stages("1x112") == "oooow"
}

test "a clean write that adds nothing to the run still takes its place in the window" {
  expect stages(".....x11y") == "owwweeeee"
}

test "failures before enforcement move nobody back, and aren't part of a surge" {
  expect stages("..wxyz") == "owwwww"
  expect stages("..x...y", Policy { ..quick, surge_window: 100 }) == "owwwwee"
}

test "refusals only make a surge within the window" {
  expect stages(".....x.y") == "owwweeew"
  expect stages(".....x..y..z") == "owwweeeeeeee"
}

test "after a surge, enforcement has to be earned again, and starts with no refusals" {
  expect stages(".....xy...z", Policy { ..quick, surge_window: 100 }) == "owwweewwwee"
}

test "the smallest policy still moves one stage at a time" {
  least = Policy { writes_to_warn: 1, writes_to_enforce: 1, surge_refusals: 1, surge_window: 1 }
  expect stages("..x.", least) == "wewe"
}

type Few = Int where 1 <= it <= 5

// Two clean writes lead to enforcement.
fn surge_of(surge_refusals: Window, surge_window: Window) -> Policy {
  Policy { writes_to_warn: 1, writes_to_enforce: 1, surge_refusals, surge_window }
}

// A write is clean if it's none, and otherwise fails for one of this many records.
fn spelled(write: Few?, records: Few) -> Text {
  at = (write else return ".") % records
  "abcde"[at..at + 1]
}

test "too few records never move a client back, however they're resent" (
  records: Few,
  slack: Few,
  writes: List<Few?>,
) {
  sent = writes.map(write => spelled(write, records)).join("")
  expect stages("..{sent}", surge_of(records + 1, records + slack)) == "we" + "e".repeat(sent.size)
}

test "enough records within the window always do, however often each is resent" (
  records: Few,
  resends: List<Few>,
) {
  var sent = ""
  for count in 1..=records {
    sent += "abcde"[count - 1..count] + resends.map(write => spelled(write, count)).join("") + "."
  }

  expect stages("..{sent}z", surge_of(records + 1, 2 * records + 1)) == "we{"e".repeat(sent.size)}w"
}

test "a refusal is a repeat for as long as the window holds the first, and doesn't prolong that" {
  policy = surge_of(2, 3)
  expect stages("..x..xy", policy) == "weeeeee"
  expect stages("..x...xy", policy) == "weeeeeew"
  expect stages("..x..x.xy", policy) == "weeeeeeew"
  expect stages("..x..yx", policy) == "weeeeew"
}

test "refusals that were saved without their records count as different ones" {
  failure = Failure { record: "x", at: Moment.epoch() }
  var standing = Standing.upgrade(StandingV1 {
    stage: :enforce,
    checked: 9,
    failures: 3,
    refusals: 3,
    last_failure: failure,
    recent_refusals: [5, 8, 9],
  })

  // The first of the three leaves the window with the next write.
  policy = surge_of(4, 5)
  for _ in 0..2 { expect standing.count(policy, :failed(failure)) is none }
  expect standing.count(policy, :failed(Failure { ..failure, record: "y" }))?.reason
    == :surge(Surge { refusals: 4, within_writes: 5 })
}
