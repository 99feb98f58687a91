// How bodies are read, tried on POST /machines.
import server/scenarios
import ./scene { create_machine, m1, m1_with, meg, outcome, with_server }

with scenarios

fn with_slots(slots: [Text]) -> Text { m1.cut('[').0 + "[" + slots.join(",") + "]}" }

fn good_slots(count: Size) -> List<Text> {
  List.filled_by(count, i => `{"slot":"s` + "{i}" + `","capacity":1,"stock":0,"meter":0}`)
}

test "a body has to be one JSON object, in UTF-8" {
  with_server(() => {
    for body in ["", "[]", "null", "7", `{"id":`, "{m1}x"] {
      expect outcome(create_machine(body)) == "400 bad_json"
    }

    latin1 = concat([`{"x":"`.bytes, [0xe9], `"}`.bytes])
    expect outcome(meg().call_with_bytes("POST", "/machines", latin1)) == "400 bad_json"
  })
}

test "a missing field is reported before a bad one, wherever each is" {
  with_server(() => {
    for name in [
      "id", "driver", "tolerance", "cashMeter", "slots", "slot", "capacity", "stock", "meter",
    ] {
      body = m1_with(`"` + name + `":`, `"other":`).replace("99999900", "-1").replace("A1", "!")
      expect outcome(create_machine(body)) == "400 missing_field"
    }

    expect outcome(create_machine(with_slots(List.filled(150, "7") + [`{}`])))
      == "400 missing_field"
  })
}

test "a value of the wrong type, form or range is a bad field" {
  with_server(() => {
    for id in [`""`, `"a b"`, `"a_b"`, `"é"`, `"` + "a".repeat(33) + `"`, "1", "null"] {
      expect outcome(create_machine(m1_with(`"m1"`, id))) == "400 bad_field"
      expect outcome(create_machine(m1_with(`"A1"`, id))) == "400 bad_field"
    }

    for number in ["-1", "10001", "1.0", "1e1", `"1"`, "null", "true", "99999999999999999999"] {
      expect outcome(create_machine(m1_with(`"tolerance":10`, `"tolerance":` + number)))
        == "400 bad_field"
    }

    for (part, replacement) in [
      (`"driver-dan"`, "null"),
      ("99999900", "100000000"),
      ("999998", "1000000"),
      (`"capacity":20`, `"capacity":0`),
      (`"capacity":20`, `"capacity":1001`),
      (`"stock":10`, `"stock":1001`),
      (`"slots":`, `"slots":{},"other":`),
      (`"id":"m1"`, `"id":"m1","id":"m2"`),
    ] {
      expect outcome(create_machine(m1_with(part, replacement))) == "400 bad_field"
    }
  })
}

test "a body has 1 to 100 slots, each named once" {
  with_server(() => {
    for slots in [good_slots(0), good_slots(101), good_slots(2) + good_slots(1), ["null"]] {
      expect outcome(create_machine(with_slots(slots))) == "400 bad_field"
    }

    expect outcome(create_machine(with_slots(good_slots(100)))) == "201"
  })
}

test "the ends of each range are allowed, and unknown fields are ignored" {
  with_server(() => {
    deep = "[".repeat(500) + "]".repeat(500)
    body = `{ "slots": [{"meter":999999,"stock":1000,"capacity":1000,"slot":"-","x":null}],`
      + ` "x":1.5, "x":`
      + deep
      + `, "cashMeter":99999999, "tolerance":10000,`
      + ` "driver":"driver-dan", "id":"`
      + "Z".repeat(32)
      + `" }`
    expect outcome(create_machine(body)) == "201"
  })
}
