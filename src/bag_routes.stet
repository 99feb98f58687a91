// The routes for bags. The claims on blind counting (R12) stand in each handler's own closure, so
// that they cover its whole reply, refusals included, and its choice of caller. The claims above
// each closure say that the handler learns nothing else from the store, and sends that reply.
import error
import json { Node }
import server/http { Later, Request, Response }
import server/saved_state { Database, Store }
import server/verbs { Verbs }
import ./bag_lists { Reader, Wanted }
import ./bag_views { BagView }
import ./bags { Bag, Count }
import ./bodies { valid }
import ./callers { Allowed, Counters, Managers, ManagersAndCounters }
import ./coins { CoinNumber, CoinValue, Coins, Pile }
import ./lists { Page }
import ./refusals { Refusal, as_error }
import ./state { State, database }
import ./values { Amount, Note }

pub fn add_routes(edit router: http.Router<Text>) {
  router.read("GET /bags", list)
  router.read("GET /bags/:seal", show)
  router.write("POST /bags/:seal/counts", count)
  router.write("POST /bags/:seal/settle", settle)
}

// Whether `view` is just what R12 lets this caller see of a bag.
spec fn is_seen_by<A>(view: BagView, caller: Allowed<A>, bag: Bag) -> Bool {
  if caller.role == :manager or bag_views.is_revealed_to(bag, caller.by.id) {
    identical(view, bag_views.whole(bag))
  } else {
    identical(view, BagView { seal: bag.seal, state: bag.state })
  }
}

fn answer<A>(caller: Allowed<A>, bag: Bag) -> BagView {
  claim is_seen_by(result, caller, bag)

  if caller.role == :manager {
    bag_views.whole(bag)
  } else {
    bag_views.for_counter(bag, caller.by.id)
  }
}

fn show(caller: Allowed<ManagersAndCounters>, request: Request, seal: Str) -> BagView {
  claim never uses Store except [Database.read]
  claim Database.read.calls.size <= 1
  claim if succeeds {
    last Database<State>.read<BagView> returned view and identical(result, view)
  }

  database.read(request, state => {
    claim if state.bags.row(seal) is some(bag) {
      succeeds and is_seen_by(result, caller, bag)
    } else {
      fails error.Error(e) and identical(e, Refusal.not_found.error())
    }

    as_error(() => answer(caller, state.bag(seal)))
  })
}

fn list(caller: Allowed<ManagersAndCounters>, request: Request, wanted: Wanted) -> Page<BagView> {
  claim never uses Store except [Database.read]
  claim Database.read.calls.size <= 1
  claim if succeeds {
    last Database<State>.read<Page<BagView>> returned page and identical(result, page)
  }

  database.read(request, state => {
    claim succeeds and every item in result.items {
      any seal: Text {
        state.bags.row(seal) is some(bag) and is_seen_by(item, caller, bag)
      }
    }

    // Without a filter, no bag is skipped, whatever it holds.
    claim if succeeds and wanted.state is none and wanted.machine is none {
      every seal: Text {
        if state.bags.row(seal) is some(bag)
            and (wanted.after else "") < seal <= (result.next else seal) {
          any item in result.items { is_seen_by(item, caller, bag) }
        }
      }
    }

    // Each item of a machine's list names that machine. So none is another machine's (P10), and
    // none is a bag whose machine is hidden from the caller (R12).
    claim if succeeds and wanted.machine is some(id) {
      every item in result.items { item.machine == id }
    }

    reader: Reader = if caller.role == :manager { :manager } else { :counter(caller.by.id) }
    lists.page(bag_lists.rows(state, wanted, reader), (_, bag) => answer(caller, bag))
  })
}

fn read_coins(sent: Node) -> Coins {
  var piles = List<Pile>()
  for member in valid(sent.as_object()) {
    value = valid(CoinValue.of(valid(values.number_named(member.name))))
    number = valid(CoinNumber.of(bodies.int(sent, member.name)))
    piles.push(Pile { value, number })
  }

  piles
}

// Why a count is refused (R9). It depends on nothing but the bag's state and whether this counter
// has counted it, so a refusal says nothing of what the bag should hold.
spec fn count_refusal(stored: Bag?, counter: Str) -> Refusal? {
  bag = stored else return :not_found
  if bag.state is not :sealed | :recount { return :wrong_state }
  if bag.counts.any(count => count.counter == counter) { :already_counted } else { none }
}

fn count(
  caller: Allowed<Counters>,
  request: Request,
  body: http.Body,
  seal: Later<Text>,
) -> Response {
  claim never uses Store except [Database.write]
  claim Database.write.calls.size <= 1
  claim if succeeds {
    last Database<State>.write returned reply and identical(result, reply)
  }

  doc = bodies.parse(body, ["coins"])
  counted = read_coins(bodies.field(doc.root(), "coins"))
  bag_seal = seal.read()
  database.write(request, caller.by, (state, _) => {
    claim if count_refusal((old state).bags.row(bag_seal), caller.by.id) is some(refusal) {
      fails error.Error(e) and identical(e, refusal.error())
    } else {
      succeeds
        and state.bags.row(bag_seal) is some(bag)
        and bag.counts.last() == Count { counter: caller.by.id, coins: counted }
        and identical(result, http.json_of(201, answer(caller, bag)))
    }

    as_error(() => {
      bag = state.count_bag(bag_seal, caller.by.id, counted)
      http.json_of(201, answer(caller, bag))
    })
  })
}

fn settle(
  caller: Allowed<Managers>,
  request: Request,
  body: http.Body,
  seal: Later<Text>,
) -> Response {
  doc = bodies.parse(body, ["amount", "note"])
  amount = valid(Amount.of(bodies.int(doc.root(), "amount")))
  note = valid(Note.of(bodies.text(doc.root(), "note")))
  bag_seal = seal.read()
  database.write(request, caller.by, (state, _) => as_error(() => {
    http.json_of(200, answer(caller, state.settle_bag(bag_seal, amount, note)))
  }))
}
