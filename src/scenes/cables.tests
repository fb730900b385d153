// Removing a cable.
import json
import tasks
import server/scenarios { Reply, TestClient, kill, start }
import /src/village { numbered }
import ./helpers/requests {
  amendment_path, approve, expect_sheet, is_conflict, names_out, numbers_at, propose, report,
  sheet_with, upload,
}
import ./helpers/saattut {
  call_off_hill_sheet, expect_dead_end, hill_sheet, in_saattut, saattut, saattut_records,
  with_hill_sheet_under_way,
}

const new_is_missing = `[{"step":2,"reason":"no_such_end"},{"step":4,"reason":"no_such_end"}]`

fn add_cable(planner: TestClient, name: Str, pairs: Int, to: Str = "hill") -> Reply {
  cable = json.object().put("name", name).put("from", "ex").put("to", to).put("pairs", pairs)
  planner.post("{saattut}/cables", cable.finish())
}

fn remove_cable(client: TestClient, name: Str) -> Reply { client.delete("{saattut}/cables/{name}") }

fn cable_names(client: TestClient) -> List<Text> {
  records = client.get(saattut)
  List.filled_by(records.int_at("cables.size"), i => records.text_at("cables.{i}.name"))
}

fn expect_in_use(reply: Reply, message: Str) {
  expect is_conflict(reply, "cable_in_use") and reply.text_at("message") == message
}

test "the old cable is removed after its cutover, and the sheet still shows it" with scenarios {
  with_hill_sheet_under_way((pia, tom, sheet) => {
    finished = report(tom, sheet, [1, 2, 3, 4])
    expect_sheet(finished, "finished", [])
    expect numbers_at(finished, "commits.0.steps") == [1, 2, 3, 4]
    expect remove_cable(tom, "old").status() == 403
    expect remove_cable(pia, "old").status() == 204

    kill()
    start([])
    expect tom.get(saattut).body
      == [
        `{"name":"saattut","exchange":"ex",`,
        `"cables":[{"name":"new","from":"ex","to":"hill","pairs":20}],`,
        `"subscribers":[{"name":"ane","port":1,"cabinet":"hill"}],`,
        `"joins":[{"at":"ex","a":{"port":1},"b":{"pair":["new",2]}},`,
        `{"at":"hill","a":{"pair":["new",2]},"b":{"house":"ane"}}],`,
        `"faulty_pairs":[["new",1]]}`,
      ].join("")
    expect names_out(tom, saattut) == [] and tom.get(sheet).body == finished.body
    repeated = report(tom, sheet, [1])
    expect repeated.status() == 200 and repeated.body == finished.body

    again = remove_cable(pia, "old")
    expect again.status() == 404 and again.text_at("error") == "no_such_cable"
    expect tom.put("{saattut}/faults/old/3", "").status() == 404
    expect pia.delete("/settlements/nowhere/cables/new").status() == 404
  })
}

test "a cable can be removed as soon as its last end is disconnected" with scenarios {
  in_saattut((pia, tom) => {
    expect_in_use(remove_cable(pia, "old"), "pair 3 is joined at ex")
    sheet = upload(tom, saattut, hill_sheet())
    expect approve(pia, sheet).status() == 200
    expect report(tom, sheet, [1, 2]).status() == 200
    expect_in_use(remove_cable(pia, "old"), "pair 3 is joined at hill")

    expect report(tom, sheet, [3]).status() == 200
    expect remove_cable(pia, "old").status() == 204
    expect_sheet(tom.get(sheet), "approved", [4])
    expect_dead_end(tom.get(sheet), 2)
    expect report(tom, sheet, [4]).status() == 200 and names_out(tom, saattut) == []
  })
}

test "a cable can't be removed while the sheet under way has yet to join it" with scenarios {
  with_hill_sheet_under_way((pia, tom, sheet) => {
    expect is_conflict(remove_cable(pia, "new"), "conflict")
    expect tom.get(saattut).body == saattut_records()
    expect report(tom, sheet, [1, 2]).status() == 200
    expect_in_use(remove_cable(pia, "new"), "pair 2 is joined at ex")
    expect_sheet(report(tom, sheet, [3, 4]), "finished", [])
  })
}

test "a cable that's joined is in use, even if no line runs over it" with scenarios {
  in_saattut((pia, tom) => {
    expect pia.delete("{saattut}/subscribers/ane").status() == 204
    expect_in_use(remove_cable(pia, "old"), "pair 3 is joined at ex")

    sheet = upload(tom, saattut, sheet_with(numbered([
      (:disconnect, "ex", :port(1), :pair("old", 3)),
      (:disconnect, "hill", :pair("old", 3), :house("ane")),
    ])))

    expect approve(pia, sheet).status() == 200
    expect report(tom, sheet, [1, 2]).status() == 200
    for name in ["old", "new"] { expect remove_cable(pia, name).status() == 204 }
    expect tom.get(saattut).body
      == `{"name":"saattut","exchange":"ex",`
        + `"cables":[],"subscribers":[],"joins":[],"faulty_pairs":[]}`
  })
}

test "a draft doesn't hold up a cable's removal, and passes once that's entered again"
    with scenarios {
  in_saattut((pia, tom) => {
    sheet = upload(tom, saattut, hill_sheet())
    expect remove_cable(pia, "new").status() == 204 and names_out(tom, saattut) == []
    expect tom.get(sheet).json_at("check.conflicts") == new_is_missing
    expect is_conflict(approve(pia, sheet), "check_failed")

    expect add_cable(pia, "new", 30).status() == 201
    expect tom.get(saattut).json_at("faulty_pairs") == "[]"
    expect approve(pia, sheet).status() == 200
  })
}

test "a canceled sheet doesn't hold it up, and its late reports go by the cable of that name"
    with scenarios {
  in_saattut((pia, tom) => {
    sheet = call_off_hill_sheet(pia, tom)
    expect remove_cable(pia, "new").status() == 204
    expect tom.get(sheet).json_at("check.conflicts") == new_is_missing
    expect is_conflict(report(tom, sheet, [1, 2]), "out_of_order") and names_out(tom, saattut) == []

    expect add_cable(pia, "new", 2, to: "quay").status() == 201
    expect report(tom, sheet, [1, 2]).text_at("outages.0.ends.at") == "quay"
    expect is_conflict(report(tom, sheet, [3, 4]), "out_of_order")
  })
}

test "an amendment holds up or frees a cable only once it's approved" with scenarios {
  with_hill_sheet_under_way((pia, tom, sheet) => {
    expect add_cable(pia, "spare", 1).status() == 201
    moved = amendment_path(
      propose(
        tom,
        sheet,
        [2, 4],
        [
          (:join, "ex", :port(1), :pair("spare", 1)),
          (:join, "hill", :pair("spare", 1), :house("ane")),
        ],
      ),
      sheet,
    )

    expect is_conflict(remove_cable(pia, "new"), "conflict")
    expect remove_cable(pia, "spare").status() == 204
    expect tom.get(sheet).json_at("amendments.0.check.conflicts")
      == `[{"step":5,"reason":"no_such_end"},{"step":6,"reason":"no_such_end"}]`
    expect is_conflict(approve(pia, moved), "check_failed")

    expect add_cable(pia, "spare", 1).status() == 201
    amended = approve(pia, moved)
    expect_sheet(amended, "approved", [1, 3, 5, 6])
    expect is_conflict(remove_cable(pia, "spare"), "conflict")
    expect remove_cable(pia, "new").status() == 204 and tom.get(sheet).body == amended.body
  })
}

test "a removed cable's pairs no longer count, and the other cables keep their order"
    with scenarios {
  in_saattut((pia, tom) => {
    names = List.filled_by(11, i => "c{i}")
    for i, name in names {
      expect add_cable(pia, name, if i < 10 { 4_800 } else { 1_970 }).status() == 201
    }

    expect is_conflict(add_cable(pia, "last", 20), "too_many_pairs")
    expect remove_cable(pia, "new").status() == 204
    expect is_conflict(add_cable(pia, "last", 21), "too_many_pairs")
    expect add_cable(pia, "last", 20).status() == 201
    expect cable_names(tom) == ["old"] + names + ["last"]
  })
}

test "a fault that arrives with its cable's removal isn't left behind" with scenarios {
  in_saattut((pia, tom) => {
    twin = saattut_records().replace("saattut", "twin")
    expect pia.post("/settlements", twin).status() == 201
    statuses = simulate(only: [], () => tasks.map_index(2, i => match i {
      0 => remove_cable(pia, "new").status()
      else => tom.put("{saattut}/faults/new/5", "").status()
    }))

    expect statuses[0] == 204 and statuses[1] is 204 | 404
    expect tom.get(saattut).json_at("faulty_pairs") == "[]"
    expect tom.get("/settlements/twin").body == twin
  })
}

test "of a cable's removal and the approval of a sheet that joins it, only one goes ahead"
    with scenarios {
  in_saattut((pia, tom) => {
    sheet = upload(tom, saattut, hill_sheet())
    replies = simulate(only: [], () => tasks.map_index(2, i => {
      if i == 0 { remove_cable(pia, "new") } else { approve(pia, sheet) }
    }))

    if cable_names(tom).has("new") {
      expect is_conflict(replies[0], "conflict") and replies[1].status() == 200
    } else {
      expect replies[0].status() == 204 and is_conflict(replies[1], "check_failed")
    }
  })
}
