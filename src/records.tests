// These test that a firm inside its quotas can be counted and corrected within a request's memory.
// Both the firm and the limit are a hundredth of the real size.
import random
import tasks
import ./api { counting_memory }
import ./model { pick }
import ./month_routes { access_page, outcome_of, Plan, savings_page }
import ./samples { march }

// This is room for a few copies of the largest login, whatever the size of the firm.
const correction_memory = 2 << 20

fn expect_to_fit(shape: Shape) {
  (state, viewer) = firm_shaped(shape)
  paging = Paging { limit: 500 }
  limits = tasks.Limits { memory: counting_memory / scale }

  _ = tasks.isolated(limits, () => state.draft(viewer, march))
  access = tasks.isolated(limits, () => access_page(state, viewer, march, paging)).items[0]
  _ = tasks.isolated(limits, () => savings_page(state, viewer, march, paging))
  _ = tasks.isolated(limits, () => outcome_of(state, viewer, march, Plan {
    withdraw: [access.grant],
  }))

  was = state.login(viewer, access.login)
  emptied = Login(was.vendor, was.name, :unlinked)

  // Other writers wait for a correction, so it mustn't gather up the grants of the rest of the
  // firm.
  _ = tasks.isolated(
    tasks.Limits { memory: correction_memory },
    () => state.count_change(viewer, access.login, was, emptied, march),
  )
}

test "a firm at each corner of its quotas fits" {
  set_time_limit(5m)
  expect_to_fit(Shape {
    grants_per_login: each(1, 25, 1_000),
    holders: each(2, 31),
    people: each(31, 1_000),
    is_marked: each(false, true),
    has_terms: each(false, true),
  })
}

test "a firm of any shape fits" (seed: u64) {
  set_time_limit(5m)
  var rng = random.new(seed)
  expect_to_fit(Shape {
    grants_per_login: 1 + rng.below(pick(edit rng, [5, 50, max_grants_per_login])),
    holders: 1 + rng.below(31),
    people: 1 + rng.below(max_people / scale),
    is_marked: rng.below(2) == 0,
    has_terms: rng.below(2) == 0,
  })
}
