// The rules that every change to the stored data has to keep, whichever route makes it. Those on
// each table are in a file of their own.
//
// A rule's only name is the sentence that's given to `keeps_rule`, which checks it at run time and
// logs that name if it's broken. The `proved require` after it has it proved of every route.
part of state

pub State is saved_state.Stored {
  // This runs after every change. If a rule is broken, nothing is saved.
  fn rules(before: State, after: State, edit tx: Tx) {
    // A new table won't compile until it's listed here, as a reminder to give it rules.
    State { visits: _, machines: _, bags: _, corrections_made } = after

    keep_visit_rules(before, after, edit tx)
    keep_machine_rules(before, after, edit tx)
    keep_bag_rules(before, after, edit tx)

    // Keep this rule here. A function can leave the proofs of those above to the routes only if it
    // has a `proved require` of its own.
    added = after.visits.total_change(before.visits, visit => visit.corrections.size)
    kept = tx.keeps_rule(
      "corrections are made one at a time, and counted",
      added == corrections_made - before.corrections_made and added <= 1,
    )
    proved require kept
  }
}
