// The routes for bags.
import json { Node }
import server/http { Created, Later, Request, Response }
import server/verbs { Verbs }
import ./bag_views { BagView }
import ./bags { Bag, BagState }
import ./bodies { valid }
import ./callers { Allowed, Counters, Managers, ManagersAndCounters }
import ./coins { CoinNumber, CoinValue, Coins, Pile }
import ./lists { Page }
import ./refusals { as_error }
import ./state { database }
import ./values { Amount, Id, Note }

pub fn add_routes(edit router: http.Router<Text>) {
  router.read("GET /bags", list)
  router.read("GET /bags/:seal", show)
  router.write("POST /bags/:seal/counts", count)
  router.write("POST /bags/:seal/settle", settle)
}

fn answer<A>(caller: Allowed<A>, bag: Bag) -> BagView {
  if caller.role == :manager {
    bag_views.whole(bag)
  } else {
    bag_views.for_counter(bag, caller.by.id)
  }
}

fn show(caller: Allowed<ManagersAndCounters>, request: Request, seal: Str) -> BagView {
  database.read(request, state => as_error(() => answer(caller, state.bag(seal))))
}

data Wanted { after: Id?, state: BagState? }
Wanted is http.Query { null_is_none = false }

fn list(caller: Allowed<ManagersAndCounters>, request: Request, wanted: Wanted) -> Page<BagView> {
  after: Str = wanted.after else ""
  database.read(request, state => {
    rows = if wanted.state is some(only) {
      matching = state.bags.all_with_key(it => it.state, only.name)
      matching.after(after).limit(lists.rows_to_read).to_list()
    } else {
      state.bags.all().after(after).limit(lists.rows_to_read).to_list()
    }

    lists.page(rows, (_, bag) => answer(caller, bag))
  })
}

fn read_coins(sent: Node) -> Coins {
  var piles = List<Pile>()
  for member in valid(sent.as_object()) {
    value = valid(CoinValue.of(valid(values.number_named(member.name))))
    number = valid(CoinNumber.of(bodies.int(sent, member.name)))
    piles.push(Pile { value, number })
  }

  piles
}

fn count(
  caller: Allowed<Counters>,
  request: Request,
  body: http.Body,
  seal: Later<Text>,
) -> Response {
  doc = bodies.parse(body, ["coins"])
  counted = read_coins(bodies.field(doc.root(), "coins"))
  bag_seal = seal.read()
  database.write(request, caller.by, (state, _) => as_error(() => {
    Created(answer(caller, state.count_bag(bag_seal, caller.by.id, counted))).respond()
  }))
}

fn settle(
  caller: Allowed<Managers>,
  request: Request,
  body: http.Body,
  seal: Later<Text>,
) -> Response {
  doc = bodies.parse(body, ["amount", "note"])
  amount = valid(Amount.of(bodies.int(doc.root(), "amount")))
  note = valid(Note.of(bodies.text(doc.root(), "note")))
  bag_seal = seal.read()
  database.write(request, caller.by, (state, _) => as_error(() => {
    http.json_of(200, answer(caller, state.settle_bag(bag_seal, amount, note)))
  }))
}
