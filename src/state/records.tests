// Who is kept as a record's author. `sample` is in src/state.tests.
import ../samples { adult, aged, now }

test "a record's authors follow its saved writes, and are deleted with it" {
  var state = sample()
  expect not state.write_record("tax", "person", "new", aged(5), now()).is_accepted()
  expect state.authors_of("person", "new").last_for(adult().check) == "police"
  expect state.authors_of("person", "old").last_for(adult().check) is none
  state.remove_record("person", "new", now())
  expect state.authorship.size() == 0
}
