// The stored data, and the rules that it follows. Rows are kept in memory, and each change is
// synced to a log on disk before its response is sent.
import error
import server/saved_state { Tx }
import server/store
import ./access { Role }
import ./entries { sheet_entries }
import ./last_approval { last_approved_id }
import ./network { Network }
import ./saved_rules {
  can_finish, each_approval_is_last, each_report_rewires, has_one_sheet_at_a_time, has_under_way,
  only_approvals_change_the_last, only_reports_rewire,
}
import ./sheet { Sheet }
import ./steps { carry_out, check_steps }

// The limits on one member's drafts, across all settlements.
pub const max_drafts = 100
pub const max_draft_steps = 60_000

pub data SheetIndexes {
  under_way: store.Index<Text>,  // by settlement
  drafts: store.Index<Text>,     // by author, with a total of their steps
  entries: store.Index<Text>,    // by settlement, with a total of their entries
}

pub SheetIndexes is store.Indexes<(Text, Text), Sheet> {
  fn add_keys(edit self, key: (Text, Text), sheet: Sheet) {
    // Each sheet is checked by itself, so the store mustn't let a settlement have two under way.
    if sheet.is_under_way() { @under_way.add_unique(key.0) }
    if sheet.is_draft() {
      @drafts.add_amount(sheet.uploaded.member_id, sheet.remaining.size)
    }

    @entries.add_amount(key.0, sheet_entries(sheet))
  }
}

// A settlement's whole network is one row, since a trace may pass through any part of it.
pub type State {
  pub networks: store.Table<Text, Network> = store.Table(),  // by settlement
  // by settlement and id
  pub sheets: store.Table<(Text, Text), Sheet, store.InMemory, SheetIndexes> = store.Table(),
  // A sheet's id, by settlement. It's kept because the times of approvals can tie, or go back.
  pub last_approved: store.Table<Text, Text> = store.Table(),
}

pub State is store.Tables

pub const database = saved_state.Database<State>.new()

// Fails with 404 if there's no such settlement.
pub fn State.network(self, settlement: Str) -> Network { error.found(@networks.get(settlement)) }

// Fails with 404 if that settlement has no such sheet.
pub fn State.sheet(self, settlement: Str, id: Str) -> Sheet {
  error.found(@sheets.get((settlement, id)))
}

pub fn State.sheet_under_way(self, settlement: Str) -> ((Text, Text), Sheet)? {
  @sheets.find(it => it.under_way, settlement)
}

// Saves a sheet that has just been approved, reported on, amended or canceled.
pub fn State.update_sheet(edit self, settlement: Str, id: Str, take sheet: Sheet) {
  claim if every other: Text { not has_under_way(old self, settlement, other) } {
    each_approval_is_last(old self, self)
  }

  was = @sheets.get((settlement, id)) else panic("the sheet was read in this change")

  // One that's under way in older data isn't in `last_approved` yet.
  if was.approved != sheet.approved or was.is_under_way() { @last_approved.put(settlement, id) }
  @sheets.put((settlement, id), sheet)
}

pub fn State.is_within_draft_limits(self, member_id: Str) -> Bool {
  @sheets.count_by(it => it.drafts, member_id) <= max_drafts
    and @sheets.sum_by(it => it.drafts, member_id) <= max_draft_steps
}

pub State is saved_state.Stored {
  keeps_members = true

  // This runs after every change, whichever route made it. If a rule is broken, nothing is saved.
  // A rule with a `proved require` is also proved of every route.
  fn rules(before: State, after: State, edit tx: Tx) {
    // A new table won't compile until it's listed here.
    State { networks, sheets, last_approved } = after
    is_planner = tx.role >= Int(Role.planner)

    planner_adds = networks.all_changes(before.networks, (_, was, now) => {
      now is not none and (was is not none or is_planner)
    })

    kept_planner_adds =
      tx.keeps_rule("only a planner adds a settlement, and none is removed", planner_adds)
    proved require kept_planner_adds

    planner_edits = is_planner or networks.all_changes(before.networks, (_, was, now) => {
      was is some(old_network)
        and now is some(network)
        and network.cables == old_network.cables
        and network.subscribers == old_network.subscribers
        and network.faults.has_all(old_network.faults)
    })

    kept_planner_edits = tx.keeps_rule(
      "only a planner changes cables or subscribers, or clears a fault",
      planner_edits,
    )
    proved require kept_planner_edits

    removed_properly = sheets.all_changes(before.sheets, (_, was, now) => {
      now is not none
        or (was is some(sheet)
          and sheet.approved is none
          and sheet.commits.is_empty()
          and (is_planner or sheet.uploaded.member_id == tx.user_id))
    })

    kept_removed_properly = tx.keeps_rule(
      "a sheet is removed only by its author or a planner, and never once it's been approved",
      removed_properly,
    )
    proved require kept_removed_properly

    true_author = sheets.all_changes(before.sheets, (_, was, now) => {
      now is none or now?.uploaded.member_id == (was?.uploaded.member_id else tx.user_id)
    })

    kept_true_author = tx.keeps_rule("a sheet is in the name of whoever uploaded it", true_author)
    proved require kept_true_author

    // Only a new sheet is tested, since older data may have members who are over a limit.
    drafts_fit = sheets.all_new_values(
      before.sheets,
      sheet => sheet.uploaded.member_id,
      author => after.is_within_draft_limits(author),
    )

    kept_drafts_fit = tx.keeps_rule("no upload takes a member's drafts over a limit", drafts_fit)
    proved require kept_drafts_fit

    approved_properly = sheets.all_changes(before.sheets, ((settlement, _), was, now) => {
      now?.approved == was?.approved
        or (was?.approved is none
          and is_planner
          and now is some(sheet)
          and sheet.approved?.member_id == tx.user_id
          and networks.get(settlement) is some(network)
          and check_steps(network, sheet.remaining).passes)
    })

    kept_approved_properly = tx.keeps_rule(
      "only a planner approves a sheet, once, and only if it passes",
      approved_properly,
    )
    proved require kept_approved_properly

    approval_noted = sheets.all_changes(before.sheets, ((settlement, id), was, now) => {
      now?.approved == was?.approved or last_approved.get(settlement) == id
    })
      and last_approved.all_changes(before.last_approved, (settlement, _, now) => {
        now is some(id)
          and before.sheets.get((settlement, id)) is some(was)
          and (was.is_under_way() or was.approved != sheets.get((settlement, id))?.approved)
      })

    kept_approval_noted =
      tx.keeps_rule("a settlement's last approval is noted, and never goes back", approval_noted)
    proved require kept_approval_noted

    planner_cancels = sheets.all_changes(before.sheets, (_, was, now) => {
      now is none or now?.canceled == was?.canceled or (was?.canceled is none and is_planner)
    })

    kept_planner_cancels =
      tx.keeps_rule("only a planner cancels a sheet, and that's final", planner_cancels)
    proved require kept_planner_cancels

    history_kept = sheets.all_changes(before.sheets, (_, was, now) => {
      sheet = now else return true
      match was {
        some(earlier) => follows_from(earlier, sheet, tx.user_id)
        none => sheet.commits.is_empty() and sheet.amendments.is_empty()
      }
    })

    kept_history = tx.keeps_rule(
      "a sheet keeps its steps, commits and amendments, and a new commit is in the sender's name",
      history_kept,
    )
    proved require kept_history

    proposed_properly = sheets.all_changes(before.sheets, (_, was, now) => {
      amendment = now?.waiting else return true
      if was?.waiting is some(earlier) { return amendment == earlier }
      amendment.proposed.member_id == tx.user_id
    })

    kept_proposed_properly = tx.keeps_rule(
      "an amendment is in the name of whoever proposed it, and isn't edited while it waits",
      proposed_properly,
    )
    proved require kept_proposed_properly

    amended_properly = sheets.all_changes(before.sheets, ((settlement, _), was, now) => {
      earlier = was else return true
      sheet = now else return true
      sheet.amendments == earlier.amendments
        or (is_planner
          and sheet.amendments.last() is some(new)
          and new.approved.member_id == tx.user_id
          and new.amendment.proposed.member_id != tx.user_id
          and networks.get(settlement) is some(network)
          and check_steps(network, sheet.remaining).passes)
    })

    kept_amended_properly = tx.keeps_rule(
      "only a planner approves an amendment, never their own, and only if the sheet then passes",
      amended_properly,
    )
    proved require kept_amended_properly

    withdrawn_properly = is_planner or sheets.all_changes(before.sheets, (_, was, now) => {
      amendment = was?.waiting else return true
      sheet = now else return false
      sheet.waiting is not none
        or amendment.proposed.member_id == tx.user_id
        or sheet.remaining.is_empty()
    })

    kept_withdrawn_properly = tx.keeps_rule(
      "until its sheet is finished, only its author or a planner ends an amendment's wait",
      withdrawn_properly,
    )
    proved require kept_withdrawn_properly

    as_reported = networks.all_changes(
      before.networks,
      (settlement, _, _) => is_wired_as_reported(before, after, settlement),
    )
      and sheets.all_changes(before.sheets, ((settlement, id), was, now) => {
        was is none
          or now is none
          or was?.commits.size == now?.commits.size
          or (last_approved_id(before, settlement) == id
            and is_wired_as_reported(before, after, settlement))
      })

    tx.guard_rule("wiring changes by just the new commits of the last approved sheet", as_reported)

    // Otherwise a technician could make a join that can't be recorded.
    is_finishable = networks.all_changes(before.networks, (settlement, _, now) => {
      (_, sheet) = after.sheet_under_way(settlement) else return true
      var network = copy now else return true
      carry_out(edit network, sheet.remaining).is_empty()
    })

    tx.guard_rule("the sheet under way can always be finished", is_finishable)

    // Only the tests that break rules on purpose skip these.
    if not tx.skips_proof {
      proved require only_reports_rewire(before, after)
      proved require each_report_rewires(before, after)
      proved require if has_one_sheet_at_a_time(before) { has_one_sheet_at_a_time(after) }
      proved require each_approval_is_last(before, after)
      proved require if has_one_sheet_at_a_time(before) {
        only_approvals_change_the_last(before, after)
      }

      proved require if has_one_sheet_at_a_time(before) and can_finish(before) { can_finish(after) }
    }
  }
}

// Whether `now` is `was`, but for any steps that have moved to a new commit by this member, or
// for the approval of the amendment that was waiting.
fn follows_from(was: Sheet, now: Sheet, member_id: Str) -> Bool {
  if now.amendments != was.amendments { return takes_in_amendment(was, now) }
  if now.commits == was.commits { return now.remaining == was.remaining }
  new = now.commits.last() else return false
  new.reported.member_id == member_id
    and now.commits[..now.commits.size - 1] == was.commits
    and Set.of(new.steps + now.remaining) == Set.of(was.remaining)
}

fn takes_in_amendment(was: Sheet, now: Sheet) -> Bool {
  new = now.amendments.last() else return false
  numbers = Set.of(new.amendment.drop)
  now.commits == was.commits
    and now.amendments[..now.amendments.size - 1] == was.amendments
    and was.waiting == new.amendment
    and new.dropped.value == was.remaining.filter(step => numbers.has(step.number))
    and now.remaining.value == new.amendment.applied_to(was.remaining)
}

fn is_wired_as_reported(before: State, after: State, settlement: Str) -> Bool {
  var expected = before.networks.get(settlement) else return true
  if last_approved_id(before, settlement) is some(id) {
    known = before.sheets.read((settlement, id), sheet => sheet.commits.size) else return false
    done = after.sheets.read((settlement, id), sheet => {
      sheet.commits.last_items(max(sheet.commits.size - known, 0)).flat_map(commit => commit.steps)
    }) else return false

    if not carry_out(edit expected, done).is_empty() { return false }
  }

  after.networks.read(settlement, network => network.wiring == expected.wiring) == true
}
