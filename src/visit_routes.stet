// The routes for visits.
import json { Json }
import server/http { Later, Request, Response }
import server/verbs { Verbs }
import ./bodies { valid }
import ./callers { Allowed, Drivers, ManagersAndDrivers }
import ./machines { Machine }
import ./refusals { Refusal, as_error }
import ./slots { Outcome, Refill }
import ./state { State, database }
import ./values { CashMeter, ItemMeter, Items, Seq }
import ./visits { Correction, Line, Submission, Visit }

pub fn add_routes(edit router: http.Router<Text>) {
  router.write("POST /machines/:id/visits", submit)
  router.read("GET /machines/:id/visits/:seq", show)
}

data LineAnswer {
  slot: Text,
  meter: Int,
  found: Int,
  removed: Int,
  added: Int,
  sold: Int,
  missing: Int,
  stock: Int,
}

data RefillAnswer { slot: Text, meter: Int, found: Int, removed: Int, added: Int }

data FiguresAnswer { cash_meter: Int, slots: List<RefillAnswer> }
FiguresAnswer is Json { casing = :camel }

data CorrectionAnswer { manager: Text, note: Text, was: FiguresAnswer }

data VisitAnswer {
  machine: Text,
  driver: Text,
  seq: Int,
  cash_meter: Int,
  seal: Text?,
  metered: Int,
  slots: List<LineAnswer>,
  corrections: List<CorrectionAnswer>,
}

VisitAnswer is Json {
  casing = :camel
  writes_null = true
}

fn answer(id: Str, machine: Machine, seq: Int, visit: Visit) -> VisitAnswer {
  Visit { driver, cash_meter, seal, metered, lines, .. } = visit
  answers = List.filled_by(lines.size, at => line_answer(machine.slots[at].slot, lines[at]))
  corrections = visit.corrections.map(correction => correction_answer(machine, correction))
  VisitAnswer { machine: id, driver, seq, cash_meter, seal, metered, slots: answers, corrections }
}

fn correction_answer(machine: Machine, correction: Correction) -> CorrectionAnswer {
  Correction { manager, note, was } = correction
  refills = List.filled_by(was.refills.size, at => {
    Refill { meter, found, removed, added } = was.refills[at]
    RefillAnswer { slot: machine.slots[at].slot, meter, found, removed, added }
  })

  CorrectionAnswer {
    manager,
    note,
    was: FiguresAnswer { cash_meter: was.cash_meter, slots: refills },
  }
}

fn line_answer(slot: Str, line: Line) -> LineAnswer {
  Refill { meter, found, removed, added } = line.refill
  Outcome { sold, missing, stock } = line.outcome
  LineAnswer { slot, meter, found, removed, added, sold, missing, stock }
}

fn read_submission(body: http.Body) -> Submission {
  doc = bodies.parse(body, ["seq", "cashMeter", "seal", "slots"], slot_fields: [
    "slot", "meter", "found", "removed", "added",
  ])

  sent = doc.root()
  Submission {
    seq: valid(Seq.of(bodies.int(sent, "seq"))),
    cash_meter: valid(CashMeter.of(bodies.int(sent, "cashMeter"))),
    seal: if bodies.field(sent, "seal").has_value() { bodies.id(sent, "seal") } else { none },
    refills: bodies.slots(sent, (_, slot) => Refill {
      meter: valid(ItemMeter.of(bodies.int(slot, "meter"))),
      found: valid(Items.of(bodies.int(slot, "found"))),
      removed: valid(Items.of(bodies.int(slot, "removed"))),
      added: valid(Items.of(bodies.int(slot, "added"))),
    }),
  }
}

fn submit(
  caller: Allowed<Drivers>,
  request: Request,
  body: http.Body,
  id: Later<Text>,
) -> Response {
  claim before State.add_visit(caps: caps) { caps.are_as_specified() }

  sent = read_submission(body)
  machine_id = id.read()
  database.write(request, caller.by, (state, _) => {
    claim if succeeds { caller.reaches((old state).machines.row(machine_id)) }

    // Once a visit is stored, only its repeat is accepted under that seq, and that changes nothing.
    claim if (old state).visits.row((machine_id, sent.seq)) is some(stored)
        and (old state).machines.row(machine_id) is some(machine)
        and caller.reaches(machine) {
      succeeds == visits.was_first_sent_as(stored, sent, machine)
        and if succeeds { result.status == 200 and identical(state, old state) }
    }

    as_error(() => {
      machine = state.machine(machine_id)
      caller.check_reaches(machine)
      if state.visit_repeated_by(machine_id, sent) is some(stored) {
        return http.json_of(200, answer(machine_id, machine, sent.seq, stored))
      }

      http.json_of(201, answer(machine_id, machine, sent.seq, state.add_visit(machine_id, sent)))
    })
  })
}

fn show(caller: Allowed<ManagersAndDrivers>, request: Request, id: Str, seq: Str) -> VisitAnswer {
  database.read(request, state => {
    claim if succeeds { caller.reaches(state.machines.row(id)) }

    as_error(() => {
      machine = state.machine(id)
      number = values.number_named(seq) else fail Refusal.not_found
      visit = state.visits.get((id, number)) else fail Refusal.not_found
      caller.check_reaches(machine)
      answer(id, machine, number, visit)
    })
  })
}
