// Proposing, withdrawing and approving amendments.
import json
import tasks
import server/scenarios { Reply, TestClient, kill, start, wait }
import /src/village { Row }
import ./helpers/requests {
  amendment_path, approve, cancel, expect_sheet, filler, is_conflict, names_out, numbers_at,
  propose, report, upload,
}
import ./helpers/saattut {
  ane_over, expect_dead_end, hill_sheet, in_saattut, saattut, with_hill_sheet_under_way,
}
import ./helpers/staff { hire }

fn propose_spare(client: TestClient, sheet: Str) -> Reply {
  propose(client, sheet, [2, 4], ane_over(3))
}

// For when Ane's port has already been joined to pair 2.
fn propose_undo_and_spare(client: TestClient, sheet: Str) -> Reply {
  undo: List<Row> = [(:disconnect, "ex", :port(1), :pair("new", 2))]
  propose(client, sheet, [4], undo + ane_over(3))
}

fn is_listed_as_waiting(client: TestClient) -> Bool {
  json.decode<Bool>(client.get("{saattut}/sheets").json_at("sheets.0.amendment_waiting"))
}

fn is_bad_step(reply: Reply) -> Bool {
  reply.status() == 400 and reply.text_at("error") == "no_such_step"
}

test "a waiting amendment is shown with its own check, and changes nothing else" with scenarios {
  with_hill_sheet_under_way((_, tom, sheet) => {
    expect tom.put("{saattut}/faults/new/2", "").status() == 204
    before = tom.get(sheet)
    expect before.json_at("amendments") == "[]" and not is_listed_as_waiting(tom)

    wait(1h)
    reply = propose(hire("tina", :technician), sheet, [4, 2, 4], ane_over(3))
    expect reply.status() == 201 and is_listed_as_waiting(tom)
    expect reply.json_at("amendments.0")
      == [
        `{"id":` + reply.json_at("amendments.0.id") + `,"reason":"Spare",`,
        `"proposed":{"by":"tina","at":` + reply.json_at("amendments.0.proposed.at") + "},",
        `"drop":[{"number":2,"action":"join","at":"ex","a":{"port":1},"b":{"pair":["new",2]}},`,
        `{"number":4,"action":"join","at":"hill","a":{"pair":["new",2]},"b":{"house":"ane"}}],`,
        `"add":[{"number":5,"action":"join","at":"ex","a":{"port":1},"b":{"pair":["new",3]}},`,
        `{"number":6,"action":"join","at":"hill","a":{"pair":["new",3]},"b":{"house":"ane"}}],`,
        `"check":{"passes":true,"conflicts":[],"outages":[]}}`,
      ].join("")
    expect reply.text_at("amendments.0.proposed.at").contains("T10:")
    expect reply.body.replace(reply.json_at("amendments"), "[]") == before.body

    kill()
    start([])
    expect tom.get(sheet).body == reply.body
  })
}

test "a proposal needs a sheet under way, a reason, and numbers that fit" with scenarios {
  set_time_limit(2m)
  in_saattut((pia, tom) => {
    sheet = upload(tom, saattut, hill_sheet())
    expect is_conflict(propose_spare(tom, sheet), "not_approved")
    expect approve(pia, sheet).status() == 200
    for _ in 0..3 { _ = upload(tom, saattut, filler(20_000)) }

    for body in [
      `{"reason":" ","drop":[2]}`,
      `{"reason":"x"}`,
      `{"reason":"x","drop":[],"add":[]}`,
    ] {
      expect tom.post("{sheet}/amendments", body).status() == 400
    }

    for number in [5, 0, -1] {
      expect is_bad_step(propose(tom, sheet, [number], ane_over(3)))
    }

    adding = filler(19_997).replace("title", "reason").replace("steps", "add")
    expect is_conflict(tom.post("{sheet}/amendments", adding), "too_many_steps")

    join = copy ane_over(3)[0]
    expect is_bad_step(propose(tom, sheet, [5], List.filled(19_997, join)))
    expect is_conflict(propose(tom, sheet, [], List.filled(20_001, join)), "too_many_steps")
    largest = propose(tom, sheet, [], List.filled(19_996, join))
    expect largest.status() == 201 and numbers_at(largest, "amendments.0.add").last() == 20_000
    expect is_conflict(propose(tom, sheet, [5], []), "amendment_waiting")
  })
}

test "a waiting amendment goes when its sheet is finished or canceled" with scenarios {
  with_hill_sheet_under_way((pia, tom, sheet) => {
    expect propose_spare(tom, sheet).status() == 201
    ending = each("finished", "canceled")
    if ending == "canceled" { expect cancel(pia, sheet).status() == 200 }
    if ending == "finished" { expect report(tom, sheet, [1, 2, 3, 4]).status() == 200 }
    expect tom.get(sheet).json_at("amendments") == "[]" and not is_listed_as_waiting(tom)
    expect is_conflict(propose(tom, sheet, [9], []), ending)

    draft = upload(tom, saattut, hill_sheet())
    expect cancel(pia, draft).status() == 200
    expect is_conflict(propose_spare(tom, draft), "canceled")
  })
}

test "a waiting amendment can be withdrawn by its author or a planner" with scenarios {
  with_hill_sheet_under_way((pia, tom, sheet) => {
    (tina, draft) = (hire("tina", :technician), upload(tom, saattut, hill_sheet()))
    before = tom.get(sheet).body
    first = amendment_path(propose_spare(tina, sheet), sheet)
    expect tom.delete(first).status() == 403  // The sheet is his, but the amendment isn't.
    expect pia.delete(first.replace(sheet, draft)).status() == 404
    expect (if each(false, true) { pia } else { tina }).delete(first).status() == 204
    expect tom.get(sheet).body == before

    kill()
    start([])
    second = propose_spare(tina, sheet)
    expect numbers_at(second, "amendments.0.add") == [5, 6]
      and amendment_path(second, sheet) != first
    for member in [pia, tom, tina] { expect member.delete(first).status() == 404 }
  })
}

test "an amendment moves a line from a faulty pair to a spare" with scenarios {
  with_hill_sheet_under_way((pia, tom, sheet) => {
    expect tom.put("{saattut}/faults/new/2", "").status() == 204
    spare = amendment_path(propose_spare(tom, sheet), sheet)
    expect_sheet(tom.get(sheet), "suspended", [1, 2, 3, 4])
    expect is_bad_step(report(tom, sheet, [5]))
    expect approve(tom, spare).status() == 403

    wait(1h)
    amended = approve(pia, spare)
    expect_sheet(amended, "approved", [1, 3, 5, 6])
    expect amended.text_at("amendments.0.approved.by") == "pia"
    expect amended.text_at("amendments.0.approved.at").contains("T10:")
    expect not amended.json_at("amendments").contains("check") and not is_listed_as_waiting(tom)

    kill()
    start([])
    expect tom.get(sheet).body == amended.body
    expect is_conflict(report(tom, sheet, [1, 2]), "step_dropped") and names_out(tom, saattut) == []
    expect is_conflict(report(tom, sheet, [5]), "out_of_order")
    expect report(tom, sheet, [5, 4, 2]).text_at("message") == "step 2 has been dropped"
    expect is_bad_step(report(tom, sheet, [2, 7]))

    expect_dead_end(report(tom, sheet, [1, 5]), 3)
    expect_sheet(report(tom, sheet, [3, 6]), "finished", [])
    expect names_out(tom, saattut) == []
  })
}

test "a line that's half moved can be sent elsewhere, twice" with scenarios {
  with_hill_sheet_under_way((pia, tom, sheet) => {
    commits = report(tom, sheet, [1, 2]).json_at("commits")
    expect tom.put("{saattut}/faults/new/2", "").status() == 204
    amended = approve(pia, amendment_path(propose_undo_and_spare(tom, sheet), sheet))
    expect_sheet(amended, "approved", [3, 5, 6, 7])
    expect amended.json_at("commits") == commits
    expect_dead_end(amended, 2)

    expect tom.put("{saattut}/faults/new/3", "").status() == 204
    second = propose(tom, sheet, [7, 6, 7], ane_over(4))
    expect numbers_at(second, "amendments.1.drop") == [6, 7]
    expect numbers_at(second, "amendments.1.add") == [8, 9]
    expect approve(pia, amendment_path(second, sheet)).status() == 200

    finished = report(tom, sheet, [3, 5, 8, 9])
    expect_sheet(finished, "finished", [])
    expect finished.int_at("amendments.size") == 2
    expect numbers_at(finished, "amendments.0.drop") == [4]
    expect numbers_at(finished, "amendments.1.drop") == [6, 7]
    line = tom.get("{saattut}/subscribers/ane")
    expect line.text_at("condition") == "working" and line.json_at("path") == `[["new",4]]`
  })
}

test "reports go on while an amendment waits, and may overtake it" with scenarios {
  with_hill_sheet_under_way((pia, tom, sheet) => {
    spare = amendment_path(propose_spare(tom, sheet), sheet)
    reported = report(tom, sheet, [1, 2])
    expect reported.status() == 200 and numbers_at(reported, "amendments.0.drop") == [2, 4]
    expect reported.json_at("amendments.0.check.conflicts")
      == `[{"step":2,"reason":"not_remaining"},{"step":5,"reason":"end_in_use"}]`
    expect is_conflict(approve(pia, spare), "check_failed")
    expect is_conflict(propose_spare(tom, sheet), "amendment_waiting")
    expect hire("tina", :technician).delete(spare).status() == 403
    expect tom.delete(spare).status() == 204

    second = propose_undo_and_spare(tom, sheet)
    expect numbers_at(second, "amendments.0.add") == [5, 6, 7]
    expect approve(pia, spare).status() == 404
    finished = report(tom, sheet, [3, 4])
    expect_sheet(finished, "finished", [])
    expect finished.json_at("amendments") == "[]"
    expect approve(pia, amendment_path(second, sheet)).status() == 404
  })
}

test "an amendment can't leave anyone out, but may drop every step" with scenarios {
  with_hill_sheet_under_way((pia, tom, sheet) => {
    short = propose(tom, sheet, [4], [])
    expect short.json_at("amendments.0.check.conflicts") == "[]"
    expect_dead_end(short, 2, "amendments.0.check.outages")
    expect is_conflict(approve(pia, amendment_path(short, sheet)), "check_failed")
    expect pia.delete(amendment_path(short, sheet)).status() == 204

    all = amendment_path(
      pia.post("{sheet}/amendments", `{"reason":"Not now","drop":[1,2,3,4]}`),
      sheet,
    )
    own = approve(pia, all)
    expect own.status() == 403 and own.text_at("error") == "own_amendment"
    per = hire("per", :planner)
    finished = approve(per, all)
    expect_sheet(finished, "finished", [])
    expect finished.json_at("commits") == "[]" and names_out(tom, saattut) == []

    for planner in [pia, per] {
      expect is_conflict(approve(planner, all), "already_approved")
      expect is_conflict(planner.delete(all), "already_approved")
    }

    expect tom.delete(all).status() == 403
    expect is_conflict(propose_spare(tom, sheet), "finished")
    expect approve(pia, upload(tom, saattut, hill_sheet())).status() == 200
  })
}

test "a planner may approve an amendment to their own sheet" with scenarios {
  in_saattut((pia, tom) => {
    sheet = upload(pia, saattut, hill_sheet())
    expect approve(hire("per", :planner), sheet).status() == 200
    expect_sheet(approve(pia, amendment_path(propose_spare(tom, sheet), sheet)), "approved", [
      1, 3, 5, 6,
    ])
  })
}

test "an amendment can join up a new subscriber, who can be removed until it's approved"
    with scenarios {
  with_hill_sheet_under_way((pia, tom, sheet) => {
    (subscribers, bo) = ("{saattut}/subscribers", `{"name":"bo","port":2,"cabinet":"hill"}`)
    expect pia.post(subscribers, bo).status() == 201
    proposed = propose(
      tom,
      sheet,
      [],
      [(:join, "ex", :port(2), :pair("new", 5)), (:join, "hill", :pair("new", 5), :house("bo"))],
    )

    expect proposed.text_at("status") == "suspended"
    expect proposed.json_at("amendments.0.check.passes") == "true"
    expect pia.delete("{subscribers}/bo").status() == 204
    expect tom.get(sheet).text_at("status") == "approved"
    expect tom.get(sheet).json_at("amendments.0.check.conflicts")
      == `[{"step":6,"reason":"no_such_end"}]`

    expect pia.post(subscribers, bo).status() == 201
    expect_sheet(approve(pia, amendment_path(proposed, sheet)), "approved", [1, 2, 3, 4, 5, 6])
    expect pia.delete("{subscribers}/bo").status() == 409
    expect_sheet(report(tom, sheet, [1, 2, 3, 4]), "approved", [5, 6])
    expect names_out(tom, saattut) == ["bo"]
  })
}

test "a canceled sheet keeps its approved amendments, which late reports go by" with scenarios {
  with_hill_sheet_under_way((pia, tom, sheet) => {
    spare = approve(pia, amendment_path(propose_spare(tom, sheet), sheet)).json_at("amendments")
    again = propose(tom, sheet, [2], [])
    expect numbers_at(again, "amendments.1.drop") == [2]
    expect again.json_at("amendments.1.check")
      == `{"passes":false,"conflicts":[{"step":2,"reason":"not_remaining"}],"outages":[]}`

    expect cancel(pia, sheet).json_at("amendments") == spare
    expect is_conflict(propose_spare(tom, sheet), "canceled")
    expect is_conflict(report(tom, sheet, [2]), "step_dropped")
    late = report(tom, sheet, [1, 5])
    expect_sheet(late, "canceled", [3, 6])
    expect_dead_end(late, 3)
  })
}

test "of a report and an approval that drops its step, only one goes ahead" with scenarios {
  with_hill_sheet_under_way((pia, tom, sheet) => {
    spare = amendment_path(propose_spare(tom, sheet), sheet)
    replies = simulate(only: [], () => tasks.map_index(2, i => {
      if i == 0 { report(tom, sheet, [1, 2]) } else { approve(pia, spare) }
    }))

    if names_out(tom, saattut) == ["ane"] {
      expect replies[0].status() == 200 and is_conflict(replies[1], "check_failed")
    } else {
      expect is_conflict(replies[0], "step_dropped") and replies[1].status() == 200
      expect names_out(tom, saattut) == []
    }
  })
}

test "of an amendment's approval and its withdrawal, only one goes ahead" with scenarios {
  with_hill_sheet_under_way((pia, tom, sheet) => {
    spare = amendment_path(propose_spare(tom, sheet), sheet)
    statuses = simulate(only: [], () => tasks.map_index(2, i => {
      if i == 0 { approve(pia, spare).status() } else { tom.delete(spare).status() }
    }))

    is_amended = numbers_at(tom.get(sheet), "remaining") == [1, 3, 5, 6]
    expect statuses == if is_amended { [200, 409] } else { [404, 204] }
  })
}
