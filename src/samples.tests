// Plain values for the tests that edit a State directly.
import ./checks { Bounds, OneField }
import ./fields { Fields }
import ./probation { Policy }
import ./state { Constraint, Retirement }

pub fn now() -> Moment { Moment.epoch() }

pub fn aged(age: Int) -> Fields { Map.of_pairs([("age", :integer(age))]) }

pub fn adult() -> Constraint {
  Constraint {
    check: :range(Bounds { field: "age", min: 18 }),
    policy: Policy { writes_to_warn: 2, writes_to_enforce: 1, surge_refusals: 2, surge_window: 3 },
    added_by: "steward:kadri",
    added_at: now(),
  }
}

pub fn has_name() -> Constraint {
  Constraint { ..adult(), check: :required(OneField { field: "name" }) }
}

pub fn retirement() -> Retirement { Retirement { by: "kadri", at: now(), note: "wrong" } }
