// These tests run the real server on a simulated network, disk and clock.
import json
import tasks
import server/access_test { Customer }
import server/request_search
import server/scenarios { Reply, TestClient, kill, start, wait }
import ./plans { Layout, Plan, on_old_cables }
import ./scenes/helpers/kulusuk { cai, kulusuk_records, kulusuk_sheet }
import ./scenes/helpers/requests {
  amendment_path, approve, cancel, expect_sheet, filler, is_conflict, names_out, numbers_at,
  propose, report, sheet_with, upload,
}
import ./scenes/helpers/saattut {
  ane_over, call_off_hill_sheet, expect_dead_end, hill_sheet, in_saattut, saattut, saattut_records,
  with_hill_sheet_under_way,
}
import ./scenes/helpers/staff { hire, log_in, sign_up }
import ./season { Clearances, Detours, Moves, Rounds }
import ./village { Row, numbered }

const admin_settings: List<Text> = ["ADMIN_NAME=root", "ADMIN_PASSWORD=root password"]

pub fn with_server(scenario: fn()) { scenarios.run(main, settings: admin_settings, scenario) }

fn propose_spare(client: TestClient, sheet: Str) -> Reply {
  propose(client, sheet, [2, 4], ane_over(3))
}

fn is_listed_as_waiting(client: TestClient) -> Bool {
  json.decode<Bool>(client.get("{saattut}/sheets").json_at("sheets.0.amendment_waiting"))
}

fn is_bad_step(reply: Reply) -> Bool {
  reply.status() == 400 and reply.text_at("error") == "no_such_step"
}

test "a waiting amendment is shown with its own check, and changes nothing else" with scenarios {
  with_hill_sheet_under_way((_, tom, sheet) => {
    expect tom.put("{saattut}/faults/new/2", "").status() == 204
    before = tom.get(sheet)
    expect before.json_at("amendments") == "[]" and not is_listed_as_waiting(tom)

    wait(1h)
    reply = propose(hire("tina", :technician), sheet, [4, 2, 4], ane_over(3))
    expect reply.status() == 201 and is_listed_as_waiting(tom)
    expect reply.json_at("amendments.0")
      == [
        `{"id":` + reply.json_at("amendments.0.id") + `,"reason":"Spare",`,
        `"proposed":{"by":"tina","at":` + reply.json_at("amendments.0.proposed.at") + "},",
        `"drop":[{"number":2,"action":"join","at":"ex","a":{"port":1},"b":{"pair":["new",2]}},`,
        `{"number":4,"action":"join","at":"hill","a":{"pair":["new",2]},"b":{"house":"ane"}}],`,
        `"add":[{"number":5,"action":"join","at":"ex","a":{"port":1},"b":{"pair":["new",3]}},`,
        `{"number":6,"action":"join","at":"hill","a":{"pair":["new",3]},"b":{"house":"ane"}}],`,
        `"check":{"passes":true,"conflicts":[],"outages":[]}}`,
      ].join("")
    expect reply.text_at("amendments.0.proposed.at").contains("T10:")
    expect reply.body.replace(reply.json_at("amendments"), "[]") == before.body

    kill()
    start([])
    expect tom.get(sheet).body == reply.body
  })
}

test "a proposal needs a sheet under way, a reason, and numbers that fit" with scenarios {
  set_time_limit(2m)
  in_saattut((pia, tom) => {
    sheet = upload(tom, saattut, hill_sheet())
    expect is_conflict(propose_spare(tom, sheet), "not_approved")
    expect approve(pia, sheet).status() == 200
    for _ in 0..3 { _ = upload(tom, saattut, filler(20_000)) }

    for body in [
      `{"reason":" ","drop":[2]}`,
      `{"reason":"x"}`,
      `{"reason":"x","drop":[],"add":[]}`,
    ] {
      expect tom.post("{sheet}/amendments", body).status() == 400
    }

    for number in [5, 0, -1] {
      expect is_bad_step(propose(tom, sheet, [number], ane_over(3)))
    }

    adding = filler(19_997).replace("title", "reason").replace("steps", "add")
    expect is_conflict(tom.post("{sheet}/amendments", adding), "too_many_steps")

    join = copy ane_over(3)[0]
    expect is_bad_step(propose(tom, sheet, [5], List.filled(19_997, join)))
    expect is_conflict(propose(tom, sheet, [], List.filled(20_001, join)), "too_many_steps")
    largest = propose(tom, sheet, [], List.filled(19_996, join))
    expect largest.status() == 201 and numbers_at(largest, "amendments.0.add").last() == 20_000
    expect is_conflict(propose(tom, sheet, [5], []), "amendment_waiting")
  })
}

test "a waiting amendment goes when its sheet is finished or canceled" with scenarios {
  with_hill_sheet_under_way((pia, tom, sheet) => {
    expect propose_spare(tom, sheet).status() == 201
    ending = each("finished", "canceled")
    if ending == "canceled" { expect cancel(pia, sheet).status() == 200 }
    if ending == "finished" { expect report(tom, sheet, [1, 2, 3, 4]).status() == 200 }
    expect tom.get(sheet).json_at("amendments") == "[]" and not is_listed_as_waiting(tom)
    expect is_conflict(propose(tom, sheet, [9], []), ending)

    draft = upload(tom, saattut, hill_sheet())
    expect cancel(pia, draft).status() == 200
    expect is_conflict(propose_spare(tom, draft), "canceled")
  })
}

test "a waiting amendment can be withdrawn by its author or a planner" with scenarios {
  with_hill_sheet_under_way((pia, tom, sheet) => {
    (tina, draft) = (hire("tina", :technician), upload(tom, saattut, hill_sheet()))
    before = tom.get(sheet).body
    first = amendment_path(propose_spare(tina, sheet), sheet)
    expect tom.delete(first).status() == 403  // The sheet is his, but the amendment isn't.
    expect pia.delete(first.replace(sheet, draft)).status() == 404
    expect (if each(false, true) { pia } else { tina }).delete(first).status() == 204
    expect tom.get(sheet).body == before

    kill()
    start([])
    second = propose_spare(tina, sheet)
    expect numbers_at(second, "amendments.0.add") == [5, 6]
      and amendment_path(second, sheet) != first
    for member in [pia, tom, tina] { expect member.delete(first).status() == 404 }
  })
}

test "an amendment moves a line from a faulty pair to a spare" with scenarios {
  with_hill_sheet_under_way((pia, tom, sheet) => {
    expect tom.put("{saattut}/faults/new/2", "").status() == 204
    spare = amendment_path(propose_spare(tom, sheet), sheet)
    expect_sheet(tom.get(sheet), "suspended", [1, 2, 3, 4])
    expect is_bad_step(report(tom, sheet, [5]))
    expect approve(tom, spare).status() == 403

    wait(1h)
    amended = approve(pia, spare)
    expect_sheet(amended, "approved", [1, 3, 5, 6])
    expect amended.text_at("amendments.0.approved.by") == "pia"
    expect amended.text_at("amendments.0.approved.at").contains("T10:")
    expect not amended.json_at("amendments").contains("check") and not is_listed_as_waiting(tom)

    kill()
    start([])
    expect tom.get(sheet).body == amended.body
    expect is_conflict(report(tom, sheet, [1, 2]), "step_dropped") and names_out(tom, saattut) == []
    expect is_conflict(report(tom, sheet, [5]), "out_of_order")
    expect report(tom, sheet, [5, 4, 2]).text_at("message") == "step 2 has been dropped"
    expect is_bad_step(report(tom, sheet, [2, 7]))

    expect_dead_end(report(tom, sheet, [1, 5]), 3)
    expect_sheet(report(tom, sheet, [3, 6]), "finished", [])
    expect names_out(tom, saattut) == []
  })
}

// For when Ane's port has already been joined to pair 2.
fn propose_undo_and_spare(client: TestClient, sheet: Str) -> Reply {
  undo: List<Row> = [(:disconnect, "ex", :port(1), :pair("new", 2))]
  propose(client, sheet, [4], undo + ane_over(3))
}

test "a line that's half moved can be sent elsewhere, twice" with scenarios {
  with_hill_sheet_under_way((pia, tom, sheet) => {
    commits = report(tom, sheet, [1, 2]).json_at("commits")
    expect tom.put("{saattut}/faults/new/2", "").status() == 204
    amended = approve(pia, amendment_path(propose_undo_and_spare(tom, sheet), sheet))
    expect_sheet(amended, "approved", [3, 5, 6, 7])
    expect amended.json_at("commits") == commits
    expect_dead_end(amended, 2)

    expect tom.put("{saattut}/faults/new/3", "").status() == 204
    second = propose(tom, sheet, [7, 6, 7], ane_over(4))
    expect numbers_at(second, "amendments.1.drop") == [6, 7]
    expect numbers_at(second, "amendments.1.add") == [8, 9]
    expect approve(pia, amendment_path(second, sheet)).status() == 200

    finished = report(tom, sheet, [3, 5, 8, 9])
    expect_sheet(finished, "finished", [])
    expect finished.int_at("amendments.size") == 2
    expect numbers_at(finished, "amendments.0.drop") == [4]
    expect numbers_at(finished, "amendments.1.drop") == [6, 7]
    line = tom.get("{saattut}/subscribers/ane")
    expect line.text_at("condition") == "working" and line.json_at("path") == `[["new",4]]`
  })
}

test "reports go on while an amendment waits, and may overtake it" with scenarios {
  with_hill_sheet_under_way((pia, tom, sheet) => {
    spare = amendment_path(propose_spare(tom, sheet), sheet)
    reported = report(tom, sheet, [1, 2])
    expect reported.status() == 200 and numbers_at(reported, "amendments.0.drop") == [2, 4]
    expect reported.json_at("amendments.0.check.conflicts")
      == `[{"step":2,"reason":"not_remaining"},{"step":5,"reason":"end_in_use"}]`
    expect is_conflict(approve(pia, spare), "check_failed")
    expect is_conflict(propose_spare(tom, sheet), "amendment_waiting")
    expect hire("tina", :technician).delete(spare).status() == 403
    expect tom.delete(spare).status() == 204

    second = propose_undo_and_spare(tom, sheet)
    expect numbers_at(second, "amendments.0.add") == [5, 6, 7]
    expect approve(pia, spare).status() == 404
    finished = report(tom, sheet, [3, 4])
    expect_sheet(finished, "finished", [])
    expect finished.json_at("amendments") == "[]"
    expect approve(pia, amendment_path(second, sheet)).status() == 404
  })
}

test "an amendment can't leave anyone out, but may drop every step" with scenarios {
  with_hill_sheet_under_way((pia, tom, sheet) => {
    short = propose(tom, sheet, [4], [])
    expect short.json_at("amendments.0.check.conflicts") == "[]"
    expect_dead_end(short, 2, "amendments.0.check.outages")
    expect is_conflict(approve(pia, amendment_path(short, sheet)), "check_failed")
    expect pia.delete(amendment_path(short, sheet)).status() == 204

    all = amendment_path(
      pia.post("{sheet}/amendments", `{"reason":"Not now","drop":[1,2,3,4]}`),
      sheet,
    )
    own = approve(pia, all)
    expect own.status() == 403 and own.text_at("error") == "own_amendment"
    per = hire("per", :planner)
    finished = approve(per, all)
    expect_sheet(finished, "finished", [])
    expect finished.json_at("commits") == "[]" and names_out(tom, saattut) == []

    for planner in [pia, per] {
      expect is_conflict(approve(planner, all), "already_approved")
      expect is_conflict(planner.delete(all), "already_approved")
    }

    expect tom.delete(all).status() == 403
    expect is_conflict(propose_spare(tom, sheet), "finished")
    expect approve(pia, upload(tom, saattut, hill_sheet())).status() == 200
  })
}

test "a planner may approve an amendment to their own sheet" with scenarios {
  in_saattut((pia, tom) => {
    sheet = upload(pia, saattut, hill_sheet())
    expect approve(hire("per", :planner), sheet).status() == 200
    expect_sheet(approve(pia, amendment_path(propose_spare(tom, sheet), sheet)), "approved", [
      1, 3, 5, 6,
    ])
  })
}

test "an amendment can join up a new subscriber, who can be removed until it's approved"
    with scenarios {
  with_hill_sheet_under_way((pia, tom, sheet) => {
    (subscribers, bo) = ("{saattut}/subscribers", `{"name":"bo","port":2,"cabinet":"hill"}`)
    expect pia.post(subscribers, bo).status() == 201
    proposed = propose(
      tom,
      sheet,
      [],
      [(:join, "ex", :port(2), :pair("new", 5)), (:join, "hill", :pair("new", 5), :house("bo"))],
    )

    expect proposed.text_at("status") == "suspended"
    expect proposed.json_at("amendments.0.check.passes") == "true"
    expect pia.delete("{subscribers}/bo").status() == 204
    expect tom.get(sheet).text_at("status") == "approved"
    expect tom.get(sheet).json_at("amendments.0.check.conflicts")
      == `[{"step":6,"reason":"no_such_end"}]`

    expect pia.post(subscribers, bo).status() == 201
    expect_sheet(approve(pia, amendment_path(proposed, sheet)), "approved", [1, 2, 3, 4, 5, 6])
    expect pia.delete("{subscribers}/bo").status() == 409
    expect_sheet(report(tom, sheet, [1, 2, 3, 4]), "approved", [5, 6])
    expect names_out(tom, saattut) == ["bo"]
  })
}

test "a canceled sheet keeps its approved amendments, which late reports go by" with scenarios {
  with_hill_sheet_under_way((pia, tom, sheet) => {
    spare = approve(pia, amendment_path(propose_spare(tom, sheet), sheet)).json_at("amendments")
    again = propose(tom, sheet, [2], [])
    expect numbers_at(again, "amendments.1.drop") == [2]
    expect again.json_at("amendments.1.check")
      == `{"passes":false,"conflicts":[{"step":2,"reason":"not_remaining"}],"outages":[]}`

    expect cancel(pia, sheet).json_at("amendments") == spare
    expect is_conflict(propose_spare(tom, sheet), "canceled")
    expect is_conflict(report(tom, sheet, [2]), "step_dropped")
    late = report(tom, sheet, [1, 5])
    expect_sheet(late, "canceled", [3, 6])
    expect_dead_end(late, 3)
  })
}

test "of a report and an approval that drops its step, only one goes ahead" with scenarios {
  with_hill_sheet_under_way((pia, tom, sheet) => {
    spare = amendment_path(propose_spare(tom, sheet), sheet)
    replies = simulate(only: [], () => tasks.map_index(2, i => {
      if i == 0 { report(tom, sheet, [1, 2]) } else { approve(pia, spare) }
    }))

    if names_out(tom, saattut) == ["ane"] {
      expect replies[0].status() == 200 and is_conflict(replies[1], "check_failed")
    } else {
      expect is_conflict(replies[0], "step_dropped") and replies[1].status() == 200
      expect names_out(tom, saattut) == []
    }
  })
}

test "of an amendment's approval and its withdrawal, only one goes ahead" with scenarios {
  with_hill_sheet_under_way((pia, tom, sheet) => {
    spare = amendment_path(propose_spare(tom, sheet), sheet)
    statuses = simulate(only: [], () => tasks.map_index(2, i => {
      if i == 0 { approve(pia, spare).status() } else { tom.delete(spare).status() }
    }))

    is_amended = numbers_at(tom.get(sheet), "remaining") == [1, 3, 5, 6]
    expect statuses == if is_amended { [200, 409] } else { [404, 204] }
  })
}

fn remove_cable(client: TestClient, name: Str) -> Reply { client.delete("{saattut}/cables/{name}") }

fn expect_in_use(reply: Reply, message: Str) {
  expect is_conflict(reply, "cable_in_use") and reply.text_at("message") == message
}

test "the old cable is removed after its cutover, and the sheet still shows it" with scenarios {
  with_hill_sheet_under_way((pia, tom, sheet) => {
    finished = report(tom, sheet, [1, 2, 3, 4])
    expect_sheet(finished, "finished", [])
    expect numbers_at(finished, "commits.0.steps") == [1, 2, 3, 4]
    expect remove_cable(tom, "old").status() == 403
    expect remove_cable(pia, "old").status() == 204

    kill()
    start([])
    expect tom.get(saattut).body
      == [
        `{"name":"saattut","exchange":"ex",`,
        `"cables":[{"name":"new","from":"ex","to":"hill","pairs":20}],`,
        `"subscribers":[{"name":"ane","port":1,"cabinet":"hill"}],`,
        `"joins":[{"at":"ex","a":{"port":1},"b":{"pair":["new",2]}},`,
        `{"at":"hill","a":{"pair":["new",2]},"b":{"house":"ane"}}],`,
        `"faulty_pairs":[["new",1]]}`,
      ].join("")
    expect names_out(tom, saattut) == [] and tom.get(sheet).body == finished.body
    repeated = report(tom, sheet, [1])
    expect repeated.status() == 200 and repeated.body == finished.body

    again = remove_cable(pia, "old")
    expect again.status() == 404 and again.text_at("error") == "no_such_cable"
    expect tom.put("{saattut}/faults/old/3", "").status() == 404
    expect pia.delete("/settlements/nowhere/cables/new").status() == 404
  })
}

test "a cable can be removed as soon as its last end is disconnected" with scenarios {
  in_saattut((pia, tom) => {
    expect_in_use(remove_cable(pia, "old"), "pair 3 is joined at ex")
    sheet = upload(tom, saattut, hill_sheet())
    expect approve(pia, sheet).status() == 200
    expect report(tom, sheet, [1, 2]).status() == 200
    expect_in_use(remove_cable(pia, "old"), "pair 3 is joined at hill")

    expect report(tom, sheet, [3]).status() == 200
    expect remove_cable(pia, "old").status() == 204
    expect_sheet(tom.get(sheet), "approved", [4])
    expect_dead_end(tom.get(sheet), 2)
    expect report(tom, sheet, [4]).status() == 200 and names_out(tom, saattut) == []
  })
}

test "a cable can't be removed while the sheet under way has yet to join it" with scenarios {
  with_hill_sheet_under_way((pia, tom, sheet) => {
    expect is_conflict(remove_cable(pia, "new"), "conflict")
    expect tom.get(saattut).body == saattut_records()
    expect report(tom, sheet, [1, 2]).status() == 200
    expect_in_use(remove_cable(pia, "new"), "pair 2 is joined at ex")
    expect_sheet(report(tom, sheet, [3, 4]), "finished", [])
  })
}

fn add_cable(planner: TestClient, name: Str, pairs: Int, to: Str = "hill") -> Reply {
  cable = json.object().put("name", name).put("from", "ex").put("to", to).put("pairs", pairs)
  planner.post("{saattut}/cables", cable.finish())
}

fn cable_names(client: TestClient) -> List<Text> {
  records = client.get(saattut)
  List.filled_by(records.int_at("cables.size"), i => records.text_at("cables.{i}.name"))
}

test "a cable that's joined is in use, even if no line runs over it" with scenarios {
  in_saattut((pia, tom) => {
    expect pia.delete("{saattut}/subscribers/ane").status() == 204
    expect_in_use(remove_cable(pia, "old"), "pair 3 is joined at ex")

    sheet = upload(tom, saattut, sheet_with(numbered([
      (:disconnect, "ex", :port(1), :pair("old", 3)),
      (:disconnect, "hill", :pair("old", 3), :house("ane")),
    ])))

    expect approve(pia, sheet).status() == 200
    expect report(tom, sheet, [1, 2]).status() == 200
    for name in ["old", "new"] { expect remove_cable(pia, name).status() == 204 }
    expect tom.get(saattut).body
      == `{"name":"saattut","exchange":"ex",`
        + `"cables":[],"subscribers":[],"joins":[],"faulty_pairs":[]}`
  })
}

const new_is_missing = `[{"step":2,"reason":"no_such_end"},{"step":4,"reason":"no_such_end"}]`

test "a draft doesn't hold up a cable's removal, and passes once that's entered again"
    with scenarios {
  in_saattut((pia, tom) => {
    sheet = upload(tom, saattut, hill_sheet())
    expect remove_cable(pia, "new").status() == 204 and names_out(tom, saattut) == []
    expect tom.get(sheet).json_at("check.conflicts") == new_is_missing
    expect is_conflict(approve(pia, sheet), "check_failed")

    expect add_cable(pia, "new", 30).status() == 201
    expect tom.get(saattut).json_at("faulty_pairs") == "[]"
    expect approve(pia, sheet).status() == 200
  })
}

test "a canceled sheet doesn't hold it up, and its late reports go by the cable of that name"
    with scenarios {
  in_saattut((pia, tom) => {
    sheet = call_off_hill_sheet(pia, tom)
    expect remove_cable(pia, "new").status() == 204
    expect tom.get(sheet).json_at("check.conflicts") == new_is_missing
    expect is_conflict(report(tom, sheet, [1, 2]), "out_of_order") and names_out(tom, saattut) == []

    expect add_cable(pia, "new", 2, to: "quay").status() == 201
    expect report(tom, sheet, [1, 2]).text_at("outages.0.ends.at") == "quay"
    expect is_conflict(report(tom, sheet, [3, 4]), "out_of_order")
  })
}

test "an amendment holds up or frees a cable only once it's approved" with scenarios {
  with_hill_sheet_under_way((pia, tom, sheet) => {
    expect add_cable(pia, "spare", 1).status() == 201
    moved = amendment_path(
      propose(
        tom,
        sheet,
        [2, 4],
        [
          (:join, "ex", :port(1), :pair("spare", 1)),
          (:join, "hill", :pair("spare", 1), :house("ane")),
        ],
      ),
      sheet,
    )

    expect is_conflict(remove_cable(pia, "new"), "conflict")
    expect remove_cable(pia, "spare").status() == 204
    expect tom.get(sheet).json_at("amendments.0.check.conflicts")
      == `[{"step":5,"reason":"no_such_end"},{"step":6,"reason":"no_such_end"}]`
    expect is_conflict(approve(pia, moved), "check_failed")

    expect add_cable(pia, "spare", 1).status() == 201
    amended = approve(pia, moved)
    expect_sheet(amended, "approved", [1, 3, 5, 6])
    expect is_conflict(remove_cable(pia, "spare"), "conflict")
    expect remove_cable(pia, "new").status() == 204 and tom.get(sheet).body == amended.body
  })
}

test "a removed cable's pairs no longer count, and the other cables keep their order"
    with scenarios {
  in_saattut((pia, tom) => {
    names = List.filled_by(11, i => "c{i}")
    for i, name in names {
      expect add_cable(pia, name, if i < 10 { 4_800 } else { 1_970 }).status() == 201
    }

    expect is_conflict(add_cable(pia, "last", 20), "too_many_pairs")
    expect remove_cable(pia, "new").status() == 204
    expect is_conflict(add_cable(pia, "last", 21), "too_many_pairs")
    expect add_cable(pia, "last", 20).status() == 201
    expect cable_names(tom) == ["old"] + names + ["last"]
  })
}

test "a fault that arrives with its cable's removal isn't left behind" with scenarios {
  in_saattut((pia, tom) => {
    twin = saattut_records().replace("saattut", "twin")
    expect pia.post("/settlements", twin).status() == 201
    statuses = simulate(only: [], () => tasks.map_index(2, i => match i {
      0 => remove_cable(pia, "new").status()
      else => tom.put("{saattut}/faults/new/5", "").status()
    }))

    expect statuses[0] == 204 and statuses[1] is 204 | 404
    expect tom.get(saattut).json_at("faulty_pairs") == "[]"
    expect tom.get("/settlements/twin").body == twin
  })
}

test "of a cable's removal and the approval of a sheet that joins it, only one goes ahead"
    with scenarios {
  in_saattut((pia, tom) => {
    sheet = upload(tom, saattut, hill_sheet())
    replies = simulate(only: [], () => tasks.map_index(2, i => {
      if i == 0 { remove_cable(pia, "new") } else { approve(pia, sheet) }
    }))

    if cable_names(tom).has("new") {
      expect is_conflict(replies[0], "conflict") and replies[1].status() == 200
    } else {
      expect replies[0].status() == 204 and is_conflict(replies[1], "check_failed")
    }
  })
}

test "the server agrees with the model all summer" (layout: Layout, first: Plan, moves: Moves)
    with scenarios {
  with_server(
    () => season.play(hire("pia", :planner), hire("tom", :technician), layout, first, moves)
  )
}

test "the server agrees with the model on late reports" (layout: Layout, rounds: Rounds)
    with scenarios {
  moves = season.moves_for(rounds)
  with_server(
    () => season.play(hire("pia", :planner), hire("tom", :technician), layout, on_old_cables, moves)
  )
}

test "the server agrees with the model on amendments" (layout: Layout, detours: Detours)
    with scenarios {
  moves = season.moves_with(detours)
  with_server(
    () => season.play(hire("pia", :planner), hire("tom", :technician), layout, on_old_cables, moves)
  )
}

test "the server agrees with the model on removing cables" (layout: Layout, clearances: Clearances)
    with scenarios {
  moves = season.moves_around(clearances)
  with_server(
    () => season.play(hire("pia", :planner), hire("tom", :technician), layout, on_old_cables, moves)
  )
}

// Sends each route a request that works, for the next two tests to start from.
fn set_up_staff(name: Str) -> Customer {
  (planner, technician) = (hire("{name}-p", :planner), hire("{name}-t", :technician))
  visitor = sign_up("{name}-v")
  path = "/settlements/{name}"

  // To try each kind of wire in a join, the access test cuts this first request down to the first
  // item of each list. Those have to make sense alone: the first fault is on the first cable, and
  // the first subscriber lives in the first join's cabinet.
  at_exchange = kulusuk_records("{name}-2")
    .replace(`"subscribers":[`, `"subscribers":[{"name":"dina","port":4,"cabinet":"ex"},`)
    .replace(`"joins":[`, `"joins":[{"at":"ex","a":{"port":4},"b":{"house":"dina"}},`)
    .replace(`["new",4]`, `["old",2],["new",4]`)
  expect planner.post("/settlements", at_exchange).status() == 201
  expect planner.post("/settlements", kulusuk_records(name)).status() == 201

  cable = `{"name":"spare","from":"ex","to":"hill","pairs":4}`
  expect planner.post("{path}/cables", cable).status() == 201
  expect planner.post("{path}/cables", cable.replace("spare", "wrong")).status() == 201
  expect planner.delete("{path}/cables/wrong").status() == 204
  expect planner.post("{path}/subscribers", cai).status() == 201
  expect planner.delete("{path}/subscribers/cai").status() == 204
  expect technician.put("{path}/faults/new/3", "").status() == 204
  expect planner.delete("{path}/faults/new/3").status() == 204
  sheet = upload(technician, path, kulusuk_sheet())
  expect approve(planner, sheet).status() == 200
  expect report(technician, sheet, [1, 2]).status() == 200
  expect technician.delete(amendment_path(propose(technician, sheet, [3], ane_over(3)), sheet))
      .status()
    == 204
  spare = amendment_path(
    propose(technician, sheet, [], [(:join, "ex", :port(9), :pair("spare", 1))]),
    sheet,
  )
  expect approve(planner, spare).status() == 200
  expect propose(technician, sheet, [9], []).status() == 201
  expect cancel(planner, upload(technician, path, kulusuk_sheet())).status() == 200
  expect technician.delete(upload(technician, path, kulusuk_sheet())).status() == 204
  Customer {
    people: [log_in("root"), planner, technician, visitor],
    refused: [
      (visitor, "/* except /join /login /logout /healthz"),
      (technician, "POST DELETE /* except /join /login /logout /settlements/:settlement/sheets/*"),
      (technician, "/settlements/:settlement/sheets/:id/approve"),
      (technician, "/settlements/:settlement/sheets/:id/cancel"),
      (technician, "/settlements/:settlement/sheets/:id/amendments/:amendment_id/approve"),
      (technician, "/members/*"),
      (planner, "/members/*"),
    ],
  }
}

test "each route refuses those who lack its role" with scenarios {
  set_time_limit(5m)
  access_test.run(with_server, set_up_staff, [:shared("/*")])
}

// This sends thousands of generated requests, and fails if one breaks a rule in state.stet, causes
// a panic or gets a 500.
test "no sequence of requests breaks a rule" (seed: request_search.Seed) with scenarios {
  set_time_limit(5m)
  request_search.run(with_server, seed, set_up_staff)
}
