// The routes for bags.
import server/http { Request }
import server/verbs { Verbs }
import ./bag_views { BagView }
import ./bags { Bag, BagState }
import ./callers { Allowed, ManagersAndCounters }
import ./lists { Page }
import ./refusals { as_error }
import ./state { database }
import ./values { Id }

pub fn add_routes(edit router: http.Router<Text>) {
  router.read("GET /bags", list)
  router.read("GET /bags/:seal", show)
}

fn answer<A>(caller: Allowed<A>, bag: Bag) -> BagView {
  if caller.role == :manager {
    bag_views.whole(bag)
  } else {
    bag_views.for_counter(bag, caller.by.id)
  }
}

fn show(caller: Allowed<ManagersAndCounters>, request: Request, seal: Str) -> BagView {
  database.read(request, state => as_error(() => answer(caller, state.bag(seal))))
}

data Wanted { after: Id?, state: BagState? }
Wanted is http.Query { null_is_none = false }

fn list(caller: Allowed<ManagersAndCounters>, request: Request, wanted: Wanted) -> Page<BagView> {
  after: Str = wanted.after else ""
  database.read(request, state => {
    rows = if wanted.state is some(only) {
      matching = state.bags.all_with_key(it => it.state, only.name)
      matching.after(after).limit(lists.rows_to_read).to_list()
    } else {
      state.bags.all().after(after).limit(lists.rows_to_read).to_list()
    }

    lists.page(rows, (_, bag) => answer(caller, bag))
  })
}
