// The stored data, whose rules are in rules.stet. Rows are kept in memory, and each change is
// synced to a log on disk before its response is sent.
import error
import server/saved_state { Tx }
import server/store
import ./entries { sheet_entries }
import ./network { Network }
import ./rules
import ./saved_rules { each_approval_is_last, has_one_sheet_at_a_time, has_under_way }
import ./sheet { Sheet }

// The limits on one member's drafts, across all settlements.
pub const max_drafts = 100
pub const max_draft_steps = 60_000

pub data SheetIndexes {
  under_way: store.Index<Text>,  // by settlement
  drafts: store.Index<Text>,     // by author, with a total of their steps
  entries: store.Index<Text>,    // by settlement, with a total of their entries
}

pub SheetIndexes is store.Indexes<(Text, Text), Sheet> {
  fn add_keys(edit self, key: (Text, Text), sheet: Sheet) {
    // Each sheet is checked by itself, so the store mustn't let a settlement have two under way.
    if sheet.is_under_way() { @under_way.add_unique(key.0) }
    if sheet.is_draft() {
      @drafts.add_amount(sheet.uploaded.member_id, sheet.remaining.size)
    }

    @entries.add_amount(key.0, sheet_entries(sheet))
  }
}

// A settlement's whole network is one row, since a trace may pass through any part of it.
pub type State {
  pub networks: store.Table<Text, Network> = store.Table(),  // by settlement
  // by settlement and id
  pub sheets: store.Table<(Text, Text), Sheet, store.InMemory, SheetIndexes> = store.Table(),
  // A sheet's id, by settlement. It's kept because the times of approvals can tie, or go back.
  pub last_approved: store.Table<Text, Text> = store.Table(),
}

pub State is store.Tables

pub const database = saved_state.Database<State>.new()

// Fails with 404 if there's no such settlement.
pub fn State.network(self, settlement: Str) -> Network { error.found(@networks.get(settlement)) }

// Fails with 404 if that settlement has no such sheet.
pub fn State.sheet(self, settlement: Str, id: Str) -> Sheet {
  error.found(@sheets.get((settlement, id)))
}

pub fn State.sheet_under_way(self, settlement: Str) -> ((Text, Text), Sheet)? {
  @sheets.find(it => it.under_way, settlement)
}

// Saves a sheet that has just been approved, reported on, amended or canceled.
pub fn State.update_sheet(edit self, settlement: Str, id: Str, take sheet: Sheet) {
  claim if every other: Text { not has_under_way(old self, settlement, other) } {
    each_approval_is_last(old self, self)
  }

  was = @sheets.get((settlement, id)) else panic("the sheet was read in this change")

  // One that's under way in older data isn't in `last_approved` yet.
  if was.approved != sheet.approved or was.is_under_way() { @last_approved.put(settlement, id) }
  @sheets.put((settlement, id), sheet)
}

pub fn State.is_within_draft_limits(self, member_id: Str) -> Bool {
  @sheets.count_by(it => it.drafts, member_id) <= max_drafts
    and @sheets.sum_by(it => it.drafts, member_id) <= max_draft_steps
}

pub State is saved_state.Stored {
  keeps_members = true

  // This runs after every change, whichever route made it. If a rule is broken, nothing is saved.
  fn rules(before: State, after: State, edit tx: Tx) {
    // A new table won't compile until it's listed here, as a reminder to give it rules.
    State { networks: _, sheets: _, last_approved: _ } = after

    rules.planner_adds_settlements(before, after, edit tx)
    rules.planner_edits_records(before, after, edit tx)
    rules.only_drafts_are_removed(before, after, edit tx)
    rules.author_is_the_uploader(before, after, edit tx)
    rules.drafts_stay_within_limits(before, after, edit tx)
    rules.planner_approves_sheets(before, after, edit tx)
    rules.last_approval_is_noted(before, after, edit tx)
    rules.planner_cancels_sheets(before, after, edit tx)
    rules.history_is_kept(before, after, edit tx)
    rules.proposal_stays_as_sent(before, after, edit tx)
    rules.planner_approves_amendments(before, after, edit tx)
    rules.author_or_planner_withdraws(before, after, edit tx)
    rules.wiring_follows_reports(before, after, edit tx)
    rules.sheet_can_be_finished(before, after, edit tx)

    // The index `under_way` guards this one. It's stated here because a function needs such a line
    // of its own, in order to pass those of the rules above on to the routes.
    if not tx.skips_proof {
      proved require if has_one_sheet_at_a_time(before) { has_one_sheet_at_a_time(after) }
    }
  }
}
