// The rules that every change has to keep, with a function for each. `State.rules` calls them all.
//
// The proofs set their shape. `keeps_rule` tests a rule as the server runs, and `proved require`
// has it proved of every route, but only if that names the answer on the very next line. Such lines
// are passed up to each route through plain calls, so the functions can't be kept in a list.
//
// Lines under `if not tx.skips_proof` are proved but never run, and are in the terms of
// saved_rules.stet. Only the tests that break rules on purpose skip them.
import server/saved_state { Tx }
import ./access { Role }
import ./last_approval { last_approved_id }
import ./saved_rules {
  can_finish, each_approval_is_last, each_report_rewires, has_one_sheet_at_a_time,
  only_approvals_change_the_last, only_reports_rewire,
}
import ./sheet { Sheet }
import ./state { State }
import ./steps { carry_out, check_steps }

fn is_planner(tx: Tx) -> Bool { tx.role >= Int(Role.planner) }

// ## Settlements

pub fn planner_adds_settlements(before: State, after: State, edit tx: Tx) {
  holds = after.networks.all_changes(before.networks, (_, was, now) => {
    now is not none and (was is not none or is_planner(tx))
  })

  kept = tx.keeps_rule("only a planner adds a settlement, and none is removed", holds)
  proved require kept
}

pub fn planner_edits_records(before: State, after: State, edit tx: Tx) {
  holds = is_planner(tx) or after.networks.all_changes(before.networks, (_, was, now) => {
    was is some(old_network)
      and now is some(network)
      and network.cables == old_network.cables
      and network.subscribers == old_network.subscribers
      and network.faults.has_all(old_network.faults)
  })

  kept = tx.keeps_rule("only a planner changes cables or subscribers, or clears a fault", holds)
  proved require kept
}

// ## Sheets

pub fn only_drafts_are_removed(before: State, after: State, edit tx: Tx) {
  holds = after.sheets.all_changes(before.sheets, (_, was, now) => {
    now is not none
      or (was is some(sheet)
        and sheet.approved is none
        and sheet.commits.is_empty()
        and (is_planner(tx) or sheet.uploaded.member_id == tx.user_id))
  })

  kept = tx.keeps_rule(
    "a sheet is removed only by its author or a planner, and never once it's been approved",
    holds,
  )
  proved require kept
}

pub fn author_is_the_uploader(before: State, after: State, edit tx: Tx) {
  holds = after.sheets.all_changes(before.sheets, (_, was, now) => {
    now is none or now?.uploaded.member_id == (was?.uploaded.member_id else tx.user_id)
  })

  kept = tx.keeps_rule("a sheet is in the name of whoever uploaded it", holds)
  proved require kept
}

// Only a new sheet is tested, since older data may have members who are over a limit.
pub fn drafts_stay_within_limits(before: State, after: State, edit tx: Tx) {
  holds = after.sheets.all_new_values(
    before.sheets,
    sheet => sheet.uploaded.member_id,
    author => after.is_within_draft_limits(author),
  )

  kept = tx.keeps_rule("no upload takes a member's drafts over a limit", holds)
  proved require kept
}

pub fn planner_approves_sheets(before: State, after: State, edit tx: Tx) {
  holds = after.sheets.all_changes(before.sheets, ((settlement, _), was, now) => {
    now?.approved == was?.approved
      or (was?.approved is none
        and is_planner(tx)
        and now is some(sheet)
        and sheet.approved?.member_id == tx.user_id
        and after.networks.get(settlement) is some(network)
        and check_steps(network, sheet.remaining).passes)
  })

  kept = tx.keeps_rule("only a planner approves a sheet, once, and only if it passes", holds)
  proved require kept
}

pub fn last_approval_is_noted(before: State, after: State, edit tx: Tx) {
  holds = after.sheets.all_changes(before.sheets, ((settlement, id), was, now) => {
    now?.approved == was?.approved or after.last_approved.get(settlement) == id
  })
    and after.last_approved.all_changes(before.last_approved, (settlement, _, now) => {
      now is some(id)
        and before.sheets.get((settlement, id)) is some(was)
        and (was.is_under_way() or was.approved != after.sheets.get((settlement, id))?.approved)
    })

  kept = tx.keeps_rule("a settlement's last approval is noted, and never goes back", holds)
  proved require kept

  if not tx.skips_proof {
    proved require each_approval_is_last(before, after)
    proved require if has_one_sheet_at_a_time(before) {
      only_approvals_change_the_last(before, after)
    }
  }
}

pub fn planner_cancels_sheets(before: State, after: State, edit tx: Tx) {
  holds = after.sheets.all_changes(before.sheets, (_, was, now) => {
    now is none or now?.canceled == was?.canceled or (was?.canceled is none and is_planner(tx))
  })

  kept = tx.keeps_rule("only a planner cancels a sheet, and that's final", holds)
  proved require kept
}

pub fn history_is_kept(before: State, after: State, edit tx: Tx) {
  holds = after.sheets.all_changes(before.sheets, (_, was, now) => {
    sheet = now else return true
    match was {
      some(earlier) => follows_from(earlier, sheet, tx.user_id)
      none => sheet.commits.is_empty() and sheet.amendments.is_empty()
    }
  })

  kept = tx.keeps_rule(
    "a sheet keeps its steps, commits and amendments, and a new commit is in the sender's name",
    holds,
  )
  proved require kept
}

// Whether `now` is `was`, but for any steps that have moved to a new commit by this member, or
// for the approval of the amendment that was waiting.
fn follows_from(was: Sheet, now: Sheet, member_id: Str) -> Bool {
  if now.amendments != was.amendments { return takes_in_amendment(was, now) }
  if now.commits == was.commits { return now.remaining == was.remaining }
  new = now.commits.last() else return false
  new.reported.member_id == member_id
    and now.commits[..now.commits.size - 1] == was.commits
    and Set.of(new.steps + now.remaining) == Set.of(was.remaining)
}

fn takes_in_amendment(was: Sheet, now: Sheet) -> Bool {
  new = now.amendments.last() else return false
  numbers = Set.of(new.amendment.drop)
  now.commits == was.commits
    and now.amendments[..now.amendments.size - 1] == was.amendments
    and was.waiting == new.amendment
    and new.dropped.value == was.remaining.filter(step => numbers.has(step.number))
    and now.remaining.value == new.amendment.applied_to(was.remaining)
}

// ## Amendments

pub fn proposal_stays_as_sent(before: State, after: State, edit tx: Tx) {
  holds = after.sheets.all_changes(before.sheets, (_, was, now) => {
    amendment = now?.waiting else return true
    if was?.waiting is some(earlier) { return amendment == earlier }
    amendment.proposed.member_id == tx.user_id
  })

  kept = tx.keeps_rule(
    "an amendment is in the name of whoever proposed it, and isn't edited while it waits",
    holds,
  )
  proved require kept
}

pub fn planner_approves_amendments(before: State, after: State, edit tx: Tx) {
  holds = after.sheets.all_changes(before.sheets, ((settlement, _), was, now) => {
    earlier = was else return true
    sheet = now else return true
    sheet.amendments == earlier.amendments
      or (is_planner(tx)
        and sheet.amendments.last() is some(new)
        and new.approved.member_id == tx.user_id
        and new.amendment.proposed.member_id != tx.user_id
        and after.networks.get(settlement) is some(network)
        and check_steps(network, sheet.remaining).passes)
  })

  kept = tx.keeps_rule(
    "only a planner approves an amendment, never their own, and only if the sheet then passes",
    holds,
  )
  proved require kept
}

pub fn author_or_planner_withdraws(before: State, after: State, edit tx: Tx) {
  holds = is_planner(tx) or after.sheets.all_changes(before.sheets, (_, was, now) => {
    amendment = was?.waiting else return true
    sheet = now else return false
    sheet.waiting is not none
      or amendment.proposed.member_id == tx.user_id
      or sheet.remaining.is_empty()
  })

  kept = tx.keeps_rule(
    "until its sheet is finished, only its author or a planner ends an amendment's wait",
    holds,
  )
  proved require kept
}

// ## Wiring

// What runs here carries out the steps, so it's only guarded. What's proved says the same in other
// terms.
pub fn wiring_follows_reports(before: State, after: State, edit tx: Tx) {
  holds = after.networks.all_changes(
    before.networks,
    (settlement, _, _) => is_wired_as_reported(before, after, settlement),
  )
    and after.sheets.all_changes(before.sheets, ((settlement, id), was, now) => {
      was is none
        or now is none
        or was?.commits.size == now?.commits.size
        or (last_approved_id(before, settlement) == id
          and is_wired_as_reported(before, after, settlement))
    })

  tx.guard_rule("wiring changes by just the new commits of the last approved sheet", holds)

  if not tx.skips_proof {
    proved require only_reports_rewire(before, after)
    proved require each_report_rewires(before, after)
  }
}

fn is_wired_as_reported(before: State, after: State, settlement: Str) -> Bool {
  var expected = before.networks.get(settlement) else return true
  if last_approved_id(before, settlement) is some(id) {
    known = before.sheets.read((settlement, id), sheet => sheet.commits.size) else return false
    done = after.sheets.read((settlement, id), sheet => {
      sheet.commits.last_items(max(sheet.commits.size - known, 0)).flat_map(commit => commit.steps)
    }) else return false

    if not carry_out(edit expected, done).is_empty() { return false }
  }

  after.networks.read(settlement, network => network.wiring == expected.wiring) == true
}

// Otherwise a technician could make a join that can't be recorded. Like the rule above, this is
// guarded in one form and proved in another.
pub fn sheet_can_be_finished(before: State, after: State, edit tx: Tx) {
  holds = after.networks.all_changes(before.networks, (settlement, _, now) => {
    (_, sheet) = after.sheet_under_way(settlement) else return true
    var network = copy now else return true
    carry_out(edit network, sheet.remaining).is_empty()
  })

  tx.guard_rule("the sheet under way can always be finished", holds)

  if not tx.skips_proof {
    proved require if has_one_sheet_at_a_time(before) and can_finish(before) { can_finish(after) }
  }
}
