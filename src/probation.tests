const quick = Policy { writes_to_warn: 2, writes_to_enforce: 3, surge_refusals: 2, surge_window: 3 }

// Takes writes as "." for clean and "x" for failed, and returns the first letter of the stage after
// each one.
fn stages(writes: Str, policy: Policy = quick) -> Text {
  var standing = Standing {}, letters = ""
  for write in writes.bytes {
    failure = Failure { record: "1", at: Moment.epoch() }
    _ = standing.count(policy, if write == '.' { :clean } else { :failed(failure) })
    letters.add(standing.stage.name[..1])
  }

  letters
}

test "each stage takes its own run of clean writes" { expect stages(".......") == "owwweee" }

test "a failure starts the run again" {
  expect stages(".x.x..") == "ooooow"
  expect stages("....x...") == "owwwwwwe"
}

test "failures before enforcement move nobody back, and aren't part of a surge" {
  expect stages("..xxxx") == "owwwww"
  expect stages("..x...x", Policy { ..quick, surge_window: 100 }) == "owwwwee"
}

test "refusals only make a surge within the window" {
  expect stages(".....x.x") == "owwweeew"
  expect stages(".....x..x..x") == "owwweeeeeeee"
}

test "after a surge, enforcement has to be earned again, and starts with no refusals" {
  expect stages(".....xx...x", Policy { ..quick, surge_window: 100 }) == "owwweewwwee"
}

test "the smallest policy still moves one stage at a time" {
  least = Policy { writes_to_warn: 1, writes_to_enforce: 1, surge_refusals: 1, surge_window: 1 }
  expect stages("..x.", least) == "wewe"
}
