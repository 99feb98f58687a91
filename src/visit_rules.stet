// What every change has to keep true of visits. What a new visit does to its machine is in
// machine_rules.stet, and what holds of its seal is in bag_rules.stet.
part of state

fn keep_visit_rules(before: State, after: State, edit tx: Tx) {
  var kept = tx.keeps_rule(
    "a new visit is its machine's next, and sets its seq",
    after.visits.all_changes(before.visits, ((id, seq), was, _) => {
      if was is not none { return true }
      before.machines.get(id)?.seq == seq - 1 and after.machines.get(id)?.seq == seq
    }),
  )
  proved require kept

  // `follows_correction` checks the visit after the corrected one too.
  kept = tx.keeps_rule(
    "a visit is never deleted, and changes only as a correction requires",
    after.visits.all_changes(before.visits, ((id, seq), old_visit, new_visit) => {
      if old_visit is none { return true }
      if is_corrected(new_visit, old_visit) { return after.follows_correction(before, id, seq) }
      new_visit is not none
        and is_corrected(after.visits.get((id, seq - 1)), before.visits.get((id, seq - 1)))
    }),
  )
  proved require kept
}

// Whether a stored visit has gained a correction.
fn is_corrected(stored: Visit?, earlier: Visit?) -> Bool {
  stored is some(visit) and earlier is some(was) and visit.corrections.size > was.corrections.size
}

// Whether one of this machine's visits has gained a correction since `before`.
inline fn State.has_corrected(self, before: State, id: Str) -> Bool {
  not @visits.all_changes(before.visits, ((machine, _), was, visit) => {
    not (machine == id and is_corrected(visit, was))
  })
}

// Whether a corrected visit, the next one and their machine have changed just as they should.
inline fn State.follows_correction(self, before: State, id: Str, seq: Int) -> Bool {
  @affected_rows(id, seq) is some(rows)
    and before.affected_rows(id, seq) is some(was)
    and correction_rules.allows(rows, was)
}
