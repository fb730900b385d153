// A settlement's records, its subscribers and its outage list. cables.tests has removing a cable.
import server/scenarios { anonymous, kill, start }
import /src/main { with_server }
import /src/village { numbered }
import ./helpers/kulusuk { cai, in_kulusuk, kulusuk, kulusuk_records, kulusuk_sheet }
import ./helpers/requests { approve, is_conflict, names_out, report, sheet_with, upload }
import ./helpers/saattut { in_saattut, saattut, saattut_records, with_hill_sheet_under_way }
import ./helpers/staff { hire, log_in, sign_up }

// Saattut's records, with one more item after `last`, which ends one of its lists.
fn saattut_with(last: Str, item: Str) -> Text {
  saattut_records().replace("{last}]", "{last},{item}]")
}

test "a settlement needs a planner, and survives a crash" with scenarios {
  with_server(() => {
    records = kulusuk_records()
    expect anonymous().post("/settlements", records).status() == 401
    expect sign_up("eve").post("/settlements", records).status() == 403
    expect log_in("root").post("/settlements", records).status() == 201

    kill()
    start([])
    expect log_in("root").get(kulusuk).body == records
    expect log_in("root").post("/settlements", records).text_at("error") == "name_taken"
  })
}

test "records that are refused say which entry is at fault" with scenarios {
  with_server(() => {
    cable = `{"name":"old","from":"ex","to":"hill","pairs":10}`
    records = `{"name":"saattut","exchange":"ex","cables":[` + "{cable},{cable}]}"
    reply = log_in("root").post("/settlements", records)
    expect reply.status() == 409 and reply.text_at("field") == "cables[1]"

    doubled =
      log_in("root").post("/settlements", kulusuk_records().replace(`{"port":2}`, `{"port":1}`))
    expect doubled.text_at("error") == "end_in_use" and doubled.text_at("field") == "joins[2]"
    expect log_in("root").get("/settlements").int_at("settlements.size") == 0
  })
}

test "a pair that isn't there gets 409 in new records, like any entry, and 404 in a path"
    with scenarios {
  with_server(() => {
    (pia, tom) = (hire("pia", :planner), hire("tom", :technician))
    bo = `{"name":"bo","port":1,"cabinet":"hill"}`
    shared_port = pia.post("/settlements", saattut_with(`"cabinet":"hill"}`, bo))
    expect is_conflict(shared_port, "port_taken")
    expect shared_port.text_at("field") == "subscribers[1]"

    join = `{"at":"ex","a":{"port":2},"b":{"port":2}}`
    looped = pia.post("/settlements", saattut_with(`{"house":"ane"}}`, join))
    expect is_conflict(looped, "same_end") and looped.text_at("field") == "joins[2]"

    entry = pia.post("/settlements", saattut_with(`["new",1]`, `["new",21]`))
    expect is_conflict(entry, "no_such_pair") and entry.text_at("field") == "faulty_pairs[1]"
    expect entry.text_at("message") == "faulty_pairs[1]: there's no such pair"
    expect pia.get("/settlements").int_at("settlements.size") == 0

    expect pia.post("/settlements", saattut_records()).status() == 201
    fault = tom.put("{saattut}/faults/new/21", "")
    expect fault.status() == 404 and fault.text_at("error") == "no_such_pair"
    expect fault.text_at("message") == "there's no such pair" and not fault.body.contains("field")
  })
}

test "the outage list names a subscriber whose pair is faulty" with scenarios {
  with_server(() => {
    pia = hire("pia", :planner)
    expect pia.post("/settlements", kulusuk_records().replace(`["new",4]`, `["old",2]`)).status()
      == 201
    expect pia.get("{kulusuk}/outages").body
      == [
        `{"outages":[{"subscriber":"bo","port":2,"condition":"faulty_pair","path":[["old",2]],`,
        `"faulty_pairs":[["old",2]],"ends":{"at":"hill","wire":{"house":"bo"}}}]}`,
      ].join("")
    expect pia.get("{kulusuk}/subscribers/ane").text_at("condition") == "working"
    expect pia.get("{kulusuk}/subscribers/cai").status() == 404
    expect pia.get("/settlements/nowhere/outages").status() == 404
  })
}

test "the outage list follows faults, repairs and subscribers who come and go" with scenarios {
  with_server(() => {
    (pia, tom) = (hire("pia", :planner), hire("tom", :technician))
    expect pia.post("/settlements", kulusuk_records()).status() == 201
    expect tom.put("{kulusuk}/faults/old/3", "").status() == 404
    expect tom.put("{kulusuk}/faults/old/1", "").status() == 204
    expect pia.post("{kulusuk}/subscribers", cai).status() == 201
    expect names_out(tom, kulusuk) == ["ane", "cai"]

    expect pia.delete("{kulusuk}/faults/old/1").status() == 204
    expect pia.delete("{kulusuk}/subscribers/cai").status() == 204
    expect pia.delete("{kulusuk}/subscribers/cai").status() == 404
    expect names_out(tom, kulusuk) == []
  })
}

test "a subscriber can't be removed while a join to their house is still to be reported"
    with scenarios {
  in_kulusuk((pia, tom) => {
    sheet = upload(tom, kulusuk, kulusuk_sheet())
    expect approve(pia, sheet).status() == 200
    refusal = pia.delete("{kulusuk}/subscribers/ane")
    expect refusal.status() == 409 and refusal.text_at("error") == "conflict"
    expect report(tom, sheet, [3, 4]).status() == 200
    expect pia.delete("{kulusuk}/subscribers/ane").status() == 204
    expect report(tom, sheet, [1, 2, 5, 6, 7, 8]).text_at("status") == "finished"
  })
}

test "a removal that the sheet under way holds up says what to do" with scenarios {
  with_hill_sheet_under_way((pia, _, _) => {
    (ane, cable) = (pia.delete("{saattut}/subscribers/ane"), pia.delete("{saattut}/cables/new"))
    expect is_conflict(ane, "conflict") and is_conflict(cable, "conflict")
    expect ane.text_at("message")
      == "The sheet that's under way has a step that needs this. Finish or cancel it first."
    expect cable.text_at("message")
      == "The sheet that's under way has yet to join this cable. Amend or cancel it first."

    bo = pia.delete("{saattut}/subscribers/bo")
    expect bo.status() == 404 and bo.text_at("error") == "no_such_subscriber"
  })
}

test "a house that's still joined in one cabinet can't be given an end in another" with scenarios {
  in_kulusuk((pia, tom) => {
    subscribers = "{kulusuk}/subscribers"
    moved = `{"name":"ane","port":3,"cabinet":"ex"}`
    expect pia.delete("{subscribers}/ane").status() == 204
    refusal = pia.post(subscribers, moved)
    expect refusal.status() == 409 and refusal.text_at("error") == "joined_elsewhere"

    // She can come back to where she was, and her line is as she left it.
    expect pia.post(subscribers, `{"name":"ane","port":1,"cabinet":"hill"}`).status() == 201
    expect names_out(tom, kulusuk) == []

    expect pia.delete("{subscribers}/ane").status() == 204
    sheet = upload(tom, kulusuk, sheet_with(numbered([
      (:disconnect, "hill", :house("ane"), :pair("old", 1)),
    ])))
    expect approve(pia, sheet).status() == 200
    expect report(tom, sheet, [1]).status() == 200
    expect pia.post(subscribers, moved).status() == 201 and names_out(tom, kulusuk) == ["ane"]
  })
}

test "a newcomer on a port that's still joined to another house is crossed" with scenarios {
  in_saattut((pia, tom) => {
    expect pia.delete("{saattut}/subscribers/ane").status() == 204
    bo = `{"name":"bo","port":1,"cabinet":"hill"}`
    expect pia.post("{saattut}/subscribers", bo).status() == 201
    expect tom.get("{saattut}/outages").json_at("outages")
      == `[{"subscriber":"bo","port":1,"condition":"crossed","path":[["old",3]],`
        + `"faulty_pairs":[],"ends":{"at":"hill","wire":{"house":"ane"}}}]`

    expect tom.put("{saattut}/faults/old/3", "").status() == 204
    line = tom.get("{saattut}/subscribers/bo")
    expect line.text_at("condition") == "crossed" and line.json_at("faulty_pairs") == `[["old",3]]`
  })
}
