// The rules that every change has to follow, whichever mutation makes it. If one is broken, nothing
// is saved. `stet prove` also shows that no mutation can break a rule that has a `proved require`.
part of state

pub State is saved_state.Stored {
  keeps_members = true
  keeps_jobs = true
  staff_role = Role.admin.rank()  // The lowest rank for an export that takes `Staff`.

  fn rules(before: State, after: State, edit tx: saved_state.Tx) {
    // A new table won't compile until it's listed here.
    State { names, stations, wordings, checklist } = after

    only_own_name = names.all_changes(before.names, (member_id, _, _) => member_id == tx.user_id)
    tx.guard_rule(
      "only an admin can set someone else's name",
      only_own_name or tx.role >= Role.admin.rank(),
    )

    stations_stay = stations.all_changes(before.stations, (_, _, station) => station is not none)
    tx.guard_rule("a station is never deleted", stations_stay)

    wordings_stay = wordings.all_old_rows(before.wordings, _ => false)
    tx.guard_rule("a wording is never changed or deleted", wordings_stay)

    has_same_plant = stations.all_changes(before.stations, (_, _, _) => false)
      and wordings.all_changes(before.wordings, (_, _, _) => false)
      and checklist == before.checklist
    tx.guard_rule(
      "only a manager or an admin sets up the plant",
      has_same_plant or roles.sets_up_plant(tx.role),
    )
  }
}
