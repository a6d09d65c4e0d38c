// The rules that every change has to follow, whichever mutation makes it. If one is broken, nothing
// is saved. Each `proved require` has `stet prove` show that no mutation can break that rule.
part of state

pub State is saved_state.Stored {
  keeps_members = true
  keeps_jobs = true
  staff_role = Role.admin.rank()  // The lowest rank for an export that takes `Staff`.

  fn rules(before: State, after: State, edit tx: saved_state.Tx) {
    // A new table won't compile until it's listed here.
    State { names, stations, wordings, checklist, sheets: _, answers: _, days: _, ledger: _ } =
      after

    only_own_name = names.all_changes(before.names, (member_id, _, _) => member_id == tx.user_id)
    kept_names = tx.keeps_rule(
      "only an admin can set someone else's name",
      only_own_name or tx.role >= Role.admin.rank(),
    )
    proved require kept_names

    stations_stay = stations.all_changes(before.stations, (_, _, station) => station is not none)
    kept_stations = tx.keeps_rule("a station is never deleted", stations_stay)
    proved require kept_stations

    wordings_stay = wordings.all_old_rows(before.wordings, _ => false)
    kept_wordings = tx.keeps_rule("a wording is never changed or deleted", wordings_stay)
    proved require kept_wordings

    has_same_plant = stations.all_changes(before.stations, (_, _, _) => false)
      and wordings.all_changes(before.wordings, (_, _, _) => false)
      and checklist == before.checklist
    kept_setup = tx.keeps_rule(
      "only a manager or an admin sets up the plant",
      has_same_plant or roles.sets_up_plant(tx.role),
    )
    proved require kept_setup

    kept_final = tx.keeps_rule(
      "a submitted audit is never changed or deleted",
      audits_are_final(before, after),
    )
    proved require kept_final

    kept_genuine = tx.keeps_rule(
      "an audit has its auditor's own name and level, and the true time",
      audits_are_genuine(before, after, tx),
    )
    proved require kept_genuine

    kept_blind = tx.keeps_rule("a senior audit is blind", audits_are_blind(before, after))
    proved require kept_blind

    kept_limited = tx.keeps_rule(
      "nobody audits a station more often in a day than the limit",
      audits_are_limited(before, after, tx.user_id),
    )
    proved require kept_limited

    kept_days = tx.keeps_rule(
      "a day is closed after its midnight, and for good",
      days_close_for_good(before, after, tx.now),
    )
    proved require kept_days

    kept_complete =
      tx.keeps_rule("an audit answers the whole checklist", audits_are_complete(before, after))
    proved require kept_complete

    kept_in_place = tx.keeps_rule(
      "answers are only saved with their audit, at a station that's in use",
      answers_have_audits(before, after),
    )
    proved require kept_in_place

    kept_past = tx.keeps_rule(
      "a closed action never changes, and nor does an entry in a history",
      ledger.past_is_final(before.ledger, after.ledger),
    )
    proved require kept_past

    kept_confirmed = tx.keeps_rule(
      "an action closes only on a pass by someone who didn't report its latest fix",
      actions_close_when_confirmed(before, after, tx),
    )
    proved require kept_confirmed

    tx.guard_rule("a new fail belongs to exactly one action", fails_have_actions(before, after))

    tx.guard_rule(
      "the checklist asks each question once, in its latest wording",
      has_same_plant or after.has_sound_checklist(),
    )

    // Only the tests that break a rule on purpose skip proofs. package.stet forbids it elsewhere.
    if not tx.skips_proof {
      proved require keeps_readers_out(before, after)
    }
  }
}

// A question that was asked twice would count twice in the ranking.
fn State.has_sound_checklist(self) -> Bool {
  Set.of(@checklist).size == @checklist.size and @checklist.all(id => {
    wording = @wordings.get(id) else return false
    @wordings.all_with_key(it => it.question, wording.question_id).keys().last() == id
  })
}
