import server/scenarios { Reply, TestClient, kill, start }
import ./scene {
  caller, cat, col, count_bag, dan, meg, outcome, report_of, settle_bag, visit, whole, with_bag,
  with_m1, with_machines,
}

with scenarios

fn hidden(state: Str) -> Text {
  `{"seal":"S1","state":"`
    + state
    + `","machine":null,"seq":null,"expected":null,"counts":null,`
    + `"accepted":null,"variance":null,"note":null}`
}

test "a manager sees all of a new bag, and a counter only its seal and state" {
  with_bag(() => {
    all = `{"seal":"S1","state":"sealed","machine":"m1","seq":1,"expected":600,"counts":[],`
      + `"accepted":null,"variance":null,"note":null}`
    expect whole(meg().get("/bags/S1")) == "200 {all}"
    expect meg().get("/bags").json_at("items.0") == all
    expect whole(cat().get("/bags/S1")) == "200 {hidden("sealed")}"
    expect cat().get("/bags").json_at("items.0") == hidden("sealed")
    expect outcome(cat().get("/bags/s1")) == "404 not_found"
  })
}

test "bags are listed 100 at a time, in byte order, with or without a filter" {
  with_m1(() => {
    for seq in 1..=101 { _ = visit("m1", seq, 0, "S{(101 - seq).zero_pad(3)}") }
    for list in ["/bags?", "/bags?state=sealed&"] {
      first = cat().get(list)
      expect first.int_at("items.size") == 100 and first.text_at("next") == "S099"
      full = cat().get("{list}after=S000")
      expect full.text_at("items.99.seal") == "S100" and full.json_at("next") == "null"
      expect cat().get("{list}after=S1").int_at("items.size") == 1
    }

    expect whole(cat().get("/bags?state=recount")) == `200 {"items":[],"next":null}`
    for query in ["state=", "state=open", "state=Sealed", "state=0", "after=", "after=a.b"] {
      expect outcome(cat().get("/bags?{query}")) == "400 bad_field"
    }
  })
}

test "a recount balances the bag, which its two counters then see, and no other" {
  with_bag(() => {
    expect whole(count_bag(cat(), "S1", `{"25":22}`)) == "201 {hidden("recount")}"
    expect cat().get("/bags?state=recount").json_at("items.0") == hidden("recount")
    expect outcome(count_bag(cat(), "S1", `{"25":24}`)) == "409 already_counted"

    all = `{"seal":"S1","state":"balanced","machine":"m1","seq":1,"expected":600,"counts":[`
      + `{"counter":"counter-cat","coins":{"25":22},"total":550},`
      + `{"counter":"counter-col","coins":{"100":5,"1":0,"25":3,"10":2},"total":595}],`
      + `"accepted":595,"variance":-5,"note":null}`
    expect whole(count_bag(col(), "S1", `{"100":5,"1":0,"25":3,"10":2}`)) == "201 {all}"
    expect cat().get("/bags/S1").body == all
    expect cat().get("/bags?state=balanced").json_at("items.0") == all
    expect cat().get("/bags?state=recount").int_at("items.size") == 0
    expect caller("counter-cy").get("/bags/S1").body == hidden("balanced")

    expect outcome(count_bag(cat(), "S1", `{}`)) == "409 wrong_state"
    expect outcome(settle_bag("S1", "600", "late")) == "409 wrong_state"
  })
}

test "a disputed bag stays hidden from its counters until a manager settles it" {
  with_bag(() => {
    _ = count_bag(cat(), "S1", `{}`)
    expect whole(count_bag(col(), "S1", `{"1":611}`)) == "201 {hidden("disputed")}"
    expect outcome(count_bag(caller("counter-cy"), "S1", `{"1":600}`)) == "409 wrong_state"

    settled = settle_bag("S1", "611", "A stuck coin")
    expect settled.status() == 200 and settled.text_at("state") == "settled"
    expect settled.int_at("variance") == 11 and settled.text_at("note") == "A stuck coin"
    expect settled.json_at("counts.0") == `{"counter":"counter-cat","coins":{},"total":0}`
    expect col().get("/bags/S1").body == settled.body
    expect outcome(settle_bag("S1", "611", "A stuck coin")) == "409 wrong_state"
  })
}

test "coins are the nine values, each once, up to 100,000 of each" {
  with_bag(() => {
    for sent in [
      "null",
      "[]",
      `{"3":1}`,
      `{"05":1}`,
      `{"+5":1}`,
      `{"":1}`,
      `{"5":-1}`,
      `{"5":100001}`,
      `{"5":1.0}`,
      `{"5":"1"}`,
      `{"5":null}`,
      `{"5":1,"5":1}`,
    ] {
      expect outcome(count_bag(cat(), "S1", sent)) == "400 bad_field"
    }

    expect outcome(cat().post("/bags/S9/counts", `{}`)) == "400 missing_field"
    expect outcome(count_bag(cat(), "S9", `{}`)) == "404 not_found"

    most = [1, 2, 5, 10, 20, 25, 50, 100, 200].map(value => `"` + "{value}" + `":100000`)
    expect count_bag(cat(), "S1", `{` + most.join(",") + "}").status() == 201
    expect meg().get("/bags/S1").int_at("counts.0.total") == 41_300_000
  })
}

test "a note has 1 to 500 code points, and an amount is up to 100,000,000" {
  with_bag(() => {
    for (amount, note) in [("-1", "x"), ("100000001", "x"), ("0", ""), ("0", `\ud800`)] {
      expect outcome(settle_bag("S1", amount, note)) == "400 bad_field"
    }

    expect outcome(settle_bag("S1", "0", "x".repeat(501))) == "400 bad_field"
    settled = settle_bag("S1", "100000000", `\ud83e\ude99`.repeat(499) + `\u0000`)
    expect settled.status() == 200 and settled.text_at("note").char_count() == 500
  })
}

fn seals_in(page: Reply) -> List<Text> {
  List.filled_by(page.int_at("items.size"), at => page.text_at("items.{at}.seal"))
}

// The seals in a list that has just one page, as in "A9 S1".
fn listed(client: TestClient, query: Str) -> Text {
  page = client.get("/bags?{query}")
  expect page.status() == 200 and page.json_at("next") == "null"
  seals_in(page).join(" ")
}

// m1 has S1, which Cat and Col counted and is balanced, and S2 and A9, which are sealed. m10 has
// S15, and m2 has no bags.
fn with_fleet(scene: fn()) {
  with_machines(["m1", "m10", "m2"], () => {
    _ = visit("m1", 1, 500, "S1")
    _ = count_bag(cat(), "S1", `{"25":22}`)
    _ = count_bag(col(), "S1", `{"1":595}`)
    _ = visit("m1", 2, 1100, "S2")
    _ = visit("m1", 3, 1500, none)
    _ = visit("m10", 1, 200, "S15")
    _ = visit("m1", 4, 1750, "A9")
    scene()
  })
}

test "a manager lists one machine's bags, with or without a state and a seal to start after" {
  with_fleet(() => {
    page = meg().get("/bags?machine=m1")
    bags = ["A9", "S1", "S2"].map(seal => meg().get("/bags/{seal}").body)
    expect whole(page) == `200 {"items":[` + bags.join(",") + `],"next":null}`
    expect [0, 1, 2].map(at => page.int_at("items.{at}.expected")) == [650, 600, 600]

    expect listed(meg(), "state=sealed&machine=m1") == "A9 S2"
    expect listed(meg(), "after=A9&machine=m1&state=sealed") == "S2"
    expect listed(meg(), "machine=m1&state=disputed") == ""
    expect listed(meg(), "machine=m1&after=B") == "S1 S2"
    expect listed(meg(), "machine=m1&after=S2") == ""
    expect listed(meg(), "machine=m10&after=S1") == "S15"
    for id in ["M1", "m", "m100", "m2", "m".repeat(32)] {
      expect whole(meg().get("/bags?machine={id}")) == `200 {"items":[],"next":null}`
    }
  })
}

test "a machine filter has an id's form and is sent once, and the list of machines ignores it" {
  with_fleet(() => {
    machines = whole(meg().get("/machines"))
    expect whole(meg().get("/machines?machine=m1")) == machines
    for id in [
      "",
      "m_1",
      "m1%00",
      "m1+",
      "%C3%A9",
      "%FF",
      "m".repeat(33),
      "m1&machine=m1",
      "&machine=m1",
    ] {
      expect outcome(meg().get("/bags?machine={id}")) == "400 bad_field"
      expect outcome(cat().get("/bags?machine={id}")) == "400 bad_field"
      expect outcome(dan().get("/bags?machine={id}")) == "403 forbidden"
      expect whole(meg().get("/machines?machine={id}")) == machines
    }

    expect outcome(meg().get("/bags?machine")) == "400 bad_field"
    expect outcome(dan().get("/bags?machine=m1")) == "403 forbidden"
  })
}

test "a counter finds a bag by its machine only once it's closed and they have counted it" {
  with_fleet(() => {
    _ = count_bag(cat(), "S2", `{}`)
    _ = count_bag(cat(), "S15", `{"100":3}`)
    _ = settle_bag("A9", "0", "lost")
    expect listed(cat(), "machine=m1") == "S1"
    expect listed(cat(), "machine=m1&state=recount") == ""
    expect listed(cat(), "machine=m10") == "S15"

    _ = settle_bag("S2", "0", "empty")
    expect whole(cat().get("/bags?machine=m1")) == whole(meg().get("/bags?machine=m1&after=A9"))
    expect listed(cat(), "machine=m1&state=settled") == "S2"
    expect listed(cat(), "machine=m1&after=S1") == "S2"
    expect listed(col(), "machine=m1") == "S1"
    expect listed(caller("counter-cy"), "machine=m1") == ""
  })
}

test "a bag stays off its counter's list, and its seal stays used, across a restart" {
  with_fleet(() => {
    first = count_bag(cat(), "S15", `{"100":2}`)
    expect whole(first) == "201 {hidden("recount").replace("S1", "S15")}"
    before = whole(report_of("m1"))

    kill()
    start([])
    expect listed(cat(), "machine=m10") == ""
    second = count_bag(col(), "S15", `{"100":3}`)
    expect second.status() == 201 and second.text_at("state") == "balanced"
    expect ["seq", "expected", "accepted", "variance"].map(name => second.int_at(name))
      == [1, 300, 300, 0]
    expect [0, 1].map(at => second.int_at("counts.{at}.total")) == [200, 300]
    expect cat().get("/bags?machine=m10").body == `{"items":[` + second.body + `],"next":null}`
    expect listed(col(), "machine=m1") == "S1"
    expect outcome(visit("m10", 2, 300, "A9")) == "409 seal_used"
    expect whole(report_of("m1")) == before
  })
}

fn numbered(first: Int, last: Int) -> List<Text> {
  List.filled_by(last - first + 1, at => "S{(first + at).zero_pad(3)}")
}

test "a machine's pages are full, and end with the last bag that passes" {
  set_time_limit(120s)
  with_machines(["m1", "m10"], () => {
    // Each of m1's balanced bags is followed by a sealed one, and by a balanced one of m10's.
    for at, seal in numbered(0, 100).reversed() {
      _ = visit("m1", 2 * at + 1, 99_999_900, seal)
      _ = visit("m1", 2 * at + 2, 99_999_900, "{seal}a")
      _ = visit("m10", at + 1, 99_999_900, "{seal}b")
      for suffix in ["", "b"] { _ = count_bag(cat(), "{seal}{suffix}", `{}`) }
    }

    for (client, query) in [(meg(), "machine=m1&state=balanced"), (cat(), "machine=m1")] {
      first = client.get("/bags?{query}")
      expect seals_in(first) == numbered(0, 99) and first.text_at("next") == "S099"
      expect listed(client, "{query}&after=S099") == "S100"
      expect listed(client, "{query}&after=S000") == numbered(1, 100).join(" ")
    }

    mixed = meg().get("/bags?machine=m1")
    expect seals_in(mixed).join(" ") == numbered(0, 49).map(seal => "{seal} {seal}a").join(" ")
    expect mixed.text_at("next") == "S049a"

    // A bag that changes state between two pages is neither repeated nor skipped.
    for seal in ["S049a", "S050a"] { _ = count_bag(col(), "{seal}", `{"200":1}`) }
    second = meg().get("/bags?machine=m1&after=S049a")
    expect seals_in(second).join(" ") == numbered(50, 99).map(seal => "{seal} {seal}a").join(" ")
    expect second.text_at("items.1.state") == "recount" and second.text_at("next") == "S099a"
    expect listed(meg(), "machine=m1&after=S099a") == "S100 S100a"
  })
}
