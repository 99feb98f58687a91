// Plays each scene in two worlds that differ only in what R12 hides, and fails if a counter is sent
// anything different by any route. This also covers the filtered list, where the proofs stop.
import server/scenarios { TestClient }
import server/two_worlds
import ./scene {
  caller, cat, col, correct_visit, count_bag, create_machine, m1, m1_correction, m1_with, meg,
  outcome, settle_bag, visit, with_server,
}

with scenarios

const filters: List<Text> = [
  "/bags?state=sealed", "/bags?state=recount", "/bags?state=disputed", "/bags?state=balanced",
  "/bags?state=settled", "/bags?state=recount&after=S1", "/bags?machine=m1", "/bags?machine=m3",
  "/bags?machine=m1&state=recount", "/bags?machine=m3&after=S0",
]

// `two_worlds` can't make up bodies for these routes, so each outsider has to send them.
fn try_managers_writes(counter: TestClient) {
  for (path, body) in [
    ("/machines/m1/driver", `{"driver":"driver-dee"}`),
    ("/machines/m1/reset", `{"cashMeter":537,"slots":[{"slot":"A1","meter":0}]}`),
    ("/machines/m1/visits/1/correct", m1_correction),
    ("/bags/S1/settle", `{"amount":637,"note":"mine"}`),
  ] {
    expect outcome(counter.post(path, body)) == "403 forbidden"
  }
}

test "a counter can't tell a bag's machine, visit or amount, even by miscounting it" {
  set_time_limit(120s)
  two_worlds.run(with_server, worlds => {
    for id in ["m1", "m3"] { _ = create_machine(m1_with("m1", id)) }
    _ = visit("m3", 1, 0, "S0")
    _ = worlds.secretly_either(
      owner: meg(),
      outsiders: [cat(), col()],
      () => visit("m1", 1, 537, "S1"),
      () => visit("m3", 2, 30_000_037, "S1"),
    )

    // This is far above what one world's bag expects, and far below the other's.
    expect outcome(count_bag(cat(), "S1", `{"200":50000}`)) == "201"
    for counter in [cat(), col()] { try_managers_writes(counter) }
    worlds.also_get(filters)
  })
}

test "a second counter can't tell who counted first, or what they found" {
  set_time_limit(120s)
  two_worlds.run(with_server, worlds => {
    _ = create_machine(m1)
    _ = visit("m1", 1, 537, "S1")
    _ = worlds.secretly_either(
      owner: meg(),
      outsiders: [col()],
      () => count_bag(cat(), "S1", `{"25":22}`),
      () => count_bag(caller("counter-cy"), "S1", `{"1":9999}`),
    )

    // It agrees with the first count in one world only.
    expect count_bag(col(), "S1", `{"25":22}`).text_at("state") == "disputed"
    try_managers_writes(col())
    worlds.also_get(filters)
  })
}

test "a counter can't tell how a bag that they didn't count was settled" {
  set_time_limit(120s)
  two_worlds.run(with_server, worlds => {
    _ = create_machine(m1)
    _ = visit("m1", 1, 537, "S1")
    _ = count_bag(cat(), "S1", `{"25":22}`)
    _ = worlds.secretly_either(
      owner: cat(),
      outsiders: [col()],
      () => settle_bag("S1", "637", "found"),
      () => settle_bag("S1", "0", "stolen"),
    )

    try_managers_writes(col())
    worlds.also_get(filters)
  })
}

test "a counter can't tell the machine of a closed bag that they didn't count" {
  set_time_limit(120s)
  two_worlds.run(with_server, worlds => {
    for id in ["m1", "m3"] { _ = create_machine(m1_with("m1", id)) }
    _ = worlds.secretly_either(
      owner: cat(),
      outsiders: [col()],
      () => visit("m1", 1, 500, "S1"),
      () => visit("m3", 1, 500, "S1"),
    )

    expect count_bag(cat(), "S1", `{"200":3}`).text_at("state") == "balanced"
    try_managers_writes(col())
    worlds.also_get(filters)
  })
}

test "a counter can't tell whether a bag's visit was corrected" {
  set_time_limit(120s)
  two_worlds.run(with_server, worlds => {
    _ = create_machine(m1)
    _ = visit("m1", 1, 537, "S1")
    _ = count_bag(cat(), "S1", `{"25":22}`)

    // In one world, the bag comes to expect just what was counted.
    _ = worlds.secretly_either(
      owner: meg(),
      outsiders: [cat(), col()],
      () => correct_visit("1", m1_correction),
      () => meg().get("/machines/m1/visits/1"),
    )

    for counter in [cat(), col()] { try_managers_writes(counter) }
    worlds.also_get(filters)
  })
}
