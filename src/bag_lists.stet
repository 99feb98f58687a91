// Which bags are on a page of GET /bags (R17). bag_routes.stet decides what's shown of each.
import server/http
import ./bag_views
import ./bags { Bag, BagState }
import ./lists
import ./state { State }
import ./values { Id }

// The list's query.
pub data Wanted { after: Id?, state: BagState?, machine: Id? }
pub Wanted is http.Query { null_is_none = false }

// Who a list is for.
pub type Reader = manager | counter(Str)

// The first bags that are wanted, in order of seal, as many as `lists.page` needs. It's inline so
// that the route's claims can see which bags those are.
pub inline fn rows(state: State, wanted: Wanted, reader: Reader) -> List<(Text, Bag)> {
  after: Str = wanted.after else ""
  if wanted.machine is some(id) {
    rows_of_machine(state, id, wanted.state, after, reader)
  } else if wanted.state is some(only) {
    matching = state.bags.all_with_key(it => it.state, only.name)
    matching.after(after).limit(lists.rows_to_read).to_list()
  } else {
    state.bags.all().after(after).limit(lists.rows_to_read).to_list()
  }
}

// The bags whose machine is hidden from a counter (R12) are never read, so that they can't show in
// where a page ends or how long it takes.
fn rows_of_machine(
  state: State,
  id: Str,
  only: BagState?,
  after: Str,
  reader: Reader,
) -> List<(Text, Bag)> {
  claim every (seal, bag) in result {
    state.bags.row(seal) is some(stored)
      and identical(bag, stored)
      and bag.machine == id
      and if reader is :counter(name) { bag_views.is_revealed_to(bag, name) }
  }

  // The indexes keep each state's bags apart, so the first of each are merged.
  var seals = List<Text>()
  for bag_state in BagState.all {
    if only is not none and only != bag_state { continue }
    matching = match reader {
      :manager => state.bags.all_with_key(it => it.machine, (id, bag_state.name))
      :counter(name) => state.bags.all_with_key(it => it.revealed, (name, id, bag_state.name))
    }

    seals.append(matching.after(after).limit(lists.rows_to_read).keys())
  }

  seals.sort()

  // A proof doesn't know what an index on disk holds, so each bag is checked.
  var found = List<(Text, Bag)>()
  for seal in seals.first_items(lists.rows_to_read) {
    bag = state.bags.get(seal) else panic("the index has only stored bags")
    if bag.machine != id { panic("a bag is indexed by its own machine") }
    if reader is :counter(name) and not bag.shows_all_to(name) {
      panic("a bag is indexed under its own counters, once it's closed")
    }

    found.push((seal, bag))
  }

  found
}
