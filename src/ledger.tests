// Only this module can edit the tables, so state.tests breaks their rules through these.

const first: StoredKey = ("doors", "tidy", 1)

pub fn force_stage(edit ledger: Ledger, stage: action.Stage) {
  expect ledger.actions.update(first, saved => { saved.stage = stage })
}

pub fn force_removal(edit ledger: Ledger) { ledger.actions.remove(first) }
pub fn erase_opening(edit ledger: Ledger) { ledger.entries.remove(("doors", "tidy", 1, 0)) }
