// The routes for visits.
import json { Json, Node }
import server/http { Later, Request, Response }
import server/verbs { Verbs }
import ./bodies { valid }
import ./callers { Allowed, Drivers, Managers, ManagersAndDrivers }
import ./corrections { SentCorrection }
import ./machines { Machine }
import ./refusals { Refusal, as_error }
import ./slots { Outcome, Refill }
import ./state { State, database }
import ./values { CashMeter, ItemMeter, Items, Note, Seq }
import ./visits { Correction, Line, SentFigures, Submission, Visit }

pub fn add_routes(edit router: http.Router<Text>) {
  router.write("POST /machines/:id/visits", submit)
  router.read("GET /machines/:id/visits/:seq", show)
  router.write("POST /machines/:id/visits/:seq/correct", correct)
}

data LineAnswer {
  slot: Text,
  meter: Int,
  found: Int,
  removed: Int,
  added: Int,
  sold: Int,
  missing: Int,
  stock: Int,
}

data RefillAnswer { slot: Text, meter: Int, found: Int, removed: Int, added: Int }

data FiguresAnswer { cash_meter: Int, slots: List<RefillAnswer> }
FiguresAnswer is Json { casing = :camel }

data CorrectionAnswer { manager: Text, note: Text, was: FiguresAnswer }

data VisitAnswer {
  machine: Text,
  driver: Text,
  seq: Int,
  cash_meter: Int,
  seal: Text?,
  metered: Int,
  slots: List<LineAnswer>,
  corrections: List<CorrectionAnswer>,
}

VisitAnswer is Json {
  casing = :camel
  writes_null = true
}

fn answer(id: Str, machine: Machine, seq: Int, visit: Visit) -> VisitAnswer {
  Visit { driver, cash_meter, seal, metered, lines, .. } = visit
  answers = List.filled_by(lines.size, at => line_answer(machine.slots[at].slot, lines[at]))
  corrections = visit.corrections.map(correction => correction_answer(machine, correction))
  VisitAnswer { machine: id, driver, seq, cash_meter, seal, metered, slots: answers, corrections }
}

fn correction_answer(machine: Machine, correction: Correction) -> CorrectionAnswer {
  Correction { manager, note, was } = correction
  refills = List.filled_by(was.refills.size, at => {
    Refill { meter, found, removed, added } = was.refills[at]
    RefillAnswer { slot: machine.slots[at].slot, meter, found, removed, added }
  })

  CorrectionAnswer {
    manager,
    note,
    was: FiguresAnswer { cash_meter: was.cash_meter, slots: refills },
  }
}

fn line_answer(slot: Str, line: Line) -> LineAnswer {
  Refill { meter, found, removed, added } = line.refill
  Outcome { sold, missing, stock } = line.outcome
  LineAnswer { slot, meter, found, removed, added, sold, missing, stock }
}

const refill_fields = ["slot", "meter", "found", "removed", "added"]

fn read_figures(sent: Node) -> SentFigures {
  SentFigures {
    cash_meter: valid(CashMeter.of(bodies.int(sent, "cashMeter"))),
    refills: bodies.slots(sent, (_, slot) => Refill {
      meter: valid(ItemMeter.of(bodies.int(slot, "meter"))),
      found: valid(Items.of(bodies.int(slot, "found"))),
      removed: valid(Items.of(bodies.int(slot, "removed"))),
      added: valid(Items.of(bodies.int(slot, "added"))),
    }),
  }
}

fn read_submission(body: http.Body) -> Submission {
  doc = bodies.parse(body, ["seq", "cashMeter", "seal", "slots"], slot_fields: refill_fields)
  sent = doc.root()
  Submission {
    seq: valid(Seq.of(bodies.int(sent, "seq"))),
    seal: if bodies.field(sent, "seal").has_value() { bodies.id(sent, "seal") } else { none },
    figures: read_figures(sent),
  }
}

fn submit(
  caller: Allowed<Drivers>,
  request: Request,
  body: http.Body,
  id: Later<Text>,
) -> Response {
  claim before State.add_visit(caps: caps) { caps.are_as_specified() }

  sent = read_submission(body)
  machine_id = id.read()
  database.write(request, caller.by, (state, _) => {
    claim if succeeds { caller.reaches((old state).machines.row(machine_id)) }

    // Once a visit is stored, only its repeat is accepted under that seq, and that changes nothing.
    claim if (old state).visits.row((machine_id, sent.seq)) is some(stored)
        and (old state).machines.row(machine_id) is some(machine)
        and caller.reaches(machine) {
      succeeds == visits.was_first_sent_as(stored, sent, machine)
        and if succeeds { result.status == 200 and identical(state, old state) }
    }

    as_error(() => {
      machine = state.machine(machine_id)
      caller.check_reaches(machine)
      if state.visit_repeated_by(machine_id, sent) is some(stored) {
        return http.json_of(200, answer(machine_id, machine, sent.seq, stored))
      }

      http.json_of(201, answer(machine_id, machine, sent.seq, state.add_visit(machine_id, sent)))
    })
  })
}

fn show(caller: Allowed<ManagersAndDrivers>, request: Request, id: Str, seq: Str) -> VisitAnswer {
  database.read(request, state => {
    claim if succeeds { caller.reaches(state.machines.row(id)) }

    as_error(() => {
      machine = state.machine(id)
      number = values.number_named(seq) else fail Refusal.not_found
      visit = state.visits.get((id, number)) else fail Refusal.not_found
      caller.check_reaches(machine)
      answer(id, machine, number, visit)
    })
  })
}

fn seq_named(name: Str) -> Seq? { Seq.of(try values.number_named(name)) }

fn correct(
  caller: Allowed<Managers>,
  request: Request,
  body: http.Body,
  id: Later<Text>,
  seq: Later<Text>,
) -> Response {
  claim before State.correct_visit(caps: caps) { caps.are_as_specified() }

  doc = bodies.parse(body, ["cashMeter", "slots", "note"], slot_fields: refill_fields)
  figures = read_figures(doc.root())
  note = valid(Note.of(bodies.text(doc.root(), "note")))
  machine_id = id.read()
  number = seq_named(seq.read()) else fail Refusal.not_found.error()
  sent = SentCorrection { seq: number, figures, manager: caller.by.id, note }
  database.write(request, caller.by, (state, _) => as_error(() => {
    visit = state.correct_visit(machine_id, sent)
    http.json_of(200, answer(machine_id, state.machine(machine_id), number, visit))
  }))
}
