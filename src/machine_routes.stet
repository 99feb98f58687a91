// The routes for machines.
import json { Json }
import server/http { Created, Later, Request, Response }
import server/verbs { Verbs }
import ./bodies { valid }
import ./callers { Allowed, Managers, ManagersAndDrivers }
import ./lists { Page }
import ./machines { Machine, Setup, Slot }
import ./refusals { as_error }
import ./reports { Report }
import ./state { State, database }
import ./values { Capacity, CashMeter, Id, ItemMeter, Items, Tolerance }

pub fn add_routes(edit router: http.Router<Text>) {
  router.write("POST /machines", create)
  router.read("GET /machines", list)
  router.read("GET /machines/:id", show)
  router.write("POST /machines/:id/driver", assign)
  router.write("POST /machines/:id/reset", reset)
  router.read("GET /machines/:id/report", report)
}

data MachineAnswer {
  id: Text,
  driver: Text,
  tolerance: Int,
  cash_meter: Int,
  slots: List<Slot>,
  seq: Int,
}

MachineAnswer is Json { casing = :camel }

fn answer(id: Str, machine: Machine) -> MachineAnswer {
  Machine { driver, tolerance, cash_meter, slots, seq, .. } = machine
  MachineAnswer { id, driver, tolerance, cash_meter, slots, seq }
}

fn create(caller: Allowed<Managers>, request: Request, body: http.Body) -> Response {
  claim before State.add_machine(caps: caps) { caps.are_as_specified() }

  doc = bodies.parse(body, ["id", "driver", "tolerance", "cashMeter", "slots"], slot_fields: [
    "slot", "capacity", "stock", "meter",
  ])

  sent = doc.root()
  id = bodies.id(sent, "id")
  setup = Setup {
    driver: bodies.text(sent, "driver"),
    tolerance: valid(Tolerance.of(bodies.int(sent, "tolerance"))),
    cash_meter: valid(CashMeter.of(bodies.int(sent, "cashMeter"))),
    slots: bodies
      .slots(sent, (name, slot) => Slot {
        slot: name,
        capacity: valid(Capacity.of(bodies.int(slot, "capacity"))),
        stock: valid(Items.of(bodies.int(slot, "stock"))),
        meter: valid(ItemMeter.of(bodies.int(slot, "meter"))),
      })
      .values(),
  }

  is_driver = callers.is_driver(setup.driver)
  database.write(request, caller.by, (state, _) => as_error(() => {
    Created(answer(id, state.add_machine(id, setup, is_driver))).respond()
  }))
}

fn show(caller: Allowed<ManagersAndDrivers>, request: Request, id: Str) -> MachineAnswer {
  database.read(request, state => {
    claim succeeds == caller.reaches(state.machines.row(id))

    as_error(() => {
      machine = state.machine(id)
      caller.check_reaches(machine)
      answer(id, machine)
    })
  })
}

data Wanted { after: Id? }
Wanted is http.Query { null_is_none = false }

fn list(
  caller: Allowed<ManagersAndDrivers>,
  request: Request,
  wanted: Wanted,
) -> Page<MachineAnswer> {
  after: Str = wanted.after else ""
  database.read(request, state => {
    claim if succeeds and caller.role != :manager {
      every item in result.items { state.machines.row(item.id)?.driver == caller.by.id }
    }

    rows = if caller.role == :manager {
      state.machines.all().after(after).limit(lists.rows_to_read).to_list()
    } else {
      own = state.machines.all_with_key(it => it.driver, caller.by.id)
      own.after(after).limit(lists.rows_to_read).to_list()
    }

    lists.page(rows, (id, machine) => answer(id, machine))
  })
}

// Here and in every POST, the path is read `Later` because a bad body is reported first.
fn assign(
  caller: Allowed<Managers>,
  request: Request,
  body: http.Body,
  id: Later<Text>,
) -> Response {
  claim before State.assign(caps: caps) { caps.are_as_specified() }

  doc = bodies.parse(body, ["driver"])
  driver = bodies.text(doc.root(), "driver")
  is_driver = callers.is_driver(driver)
  machine_id = id.read()
  database.write(request, caller.by, (state, _) => as_error(() => {
    http.json_of(200, answer(machine_id, state.assign(machine_id, driver, is_driver)))
  }))
}

fn reset(
  caller: Allowed<Managers>,
  request: Request,
  body: http.Body,
  id: Later<Text>,
) -> Response {
  doc = bodies.parse(body, ["cashMeter", "slots"], slot_fields: ["slot", "meter"])
  cash_meter = valid(CashMeter.of(bodies.int(doc.root(), "cashMeter")))
  meters = bodies.slots(doc.root(), (_, slot) => valid(ItemMeter.of(bodies.int(slot, "meter"))))
  machine_id = id.read()
  database.write(request, caller.by, (state, _) => as_error(() => {
    http.json_of(200, answer(machine_id, state.reset(machine_id, cash_meter, meters)))
  }))
}

fn report(_: Allowed<Managers>, request: Request, id: Str) -> Report {
  database.read(request, state => as_error(() => reports.of(state.machine(id))))
}
