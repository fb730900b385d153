// A settlement's records, its subscribers and its outage list. cables.tests has removing a cable.
import server/scenarios { anonymous, kill, start }
import /src/main { with_server }
import /src/village { numbered }
import ./helpers/kulusuk { cai, in_kulusuk, kulusuk, kulusuk_records, kulusuk_sheet }
import ./helpers/requests { approve, names_out, report, sheet_with, upload }
import ./helpers/staff { hire, log_in, sign_up }

test "a settlement needs a planner, and survives a crash" with scenarios {
  with_server(() => {
    records = kulusuk_records()
    expect anonymous().post("/settlements", records).status() == 401
    expect sign_up("eve").post("/settlements", records).status() == 403
    expect log_in("root").post("/settlements", records).status() == 201

    kill()
    start([])
    expect log_in("root").get(kulusuk).body == records
    expect log_in("root").post("/settlements", records).text_at("error") == "name_taken"
  })
}

test "records that are refused say which entry is at fault" with scenarios {
  with_server(() => {
    cable = `{"name":"old","from":"ex","to":"hill","pairs":10}`
    records = `{"name":"saattut","exchange":"ex","cables":[` + "{cable},{cable}]}"
    reply = log_in("root").post("/settlements", records)
    expect reply.status() == 409 and reply.text_at("field") == "cables[1]"

    doubled =
      log_in("root").post("/settlements", kulusuk_records().replace(`{"port":2}`, `{"port":1}`))
    expect doubled.text_at("error") == "end_in_use" and doubled.text_at("field") == "joins[2]"
    expect log_in("root").get("/settlements").int_at("settlements.size") == 0
  })
}

test "the outage list names a subscriber whose pair is faulty" with scenarios {
  with_server(() => {
    pia = hire("pia", :planner)
    expect pia.post("/settlements", kulusuk_records().replace(`["new",4]`, `["old",2]`)).status()
      == 201
    expect pia.get("{kulusuk}/outages").body
      == [
        `{"outages":[{"subscriber":"bo","port":2,"condition":"faulty_pair","path":[["old",2]],`,
        `"faulty_pairs":[["old",2]],"ends":{"at":"hill","wire":{"house":"bo"}}}]}`,
      ].join("")
    expect pia.get("{kulusuk}/subscribers/ane").text_at("condition") == "working"
    expect pia.get("{kulusuk}/subscribers/cai").status() == 404
    expect pia.get("/settlements/nowhere/outages").status() == 404
  })
}

test "the outage list follows faults, repairs and subscribers who come and go" with scenarios {
  with_server(() => {
    (pia, tom) = (hire("pia", :planner), hire("tom", :technician))
    expect pia.post("/settlements", kulusuk_records()).status() == 201
    expect tom.put("{kulusuk}/faults/old/3", "").status() == 404
    expect tom.put("{kulusuk}/faults/old/1", "").status() == 204
    expect pia.post("{kulusuk}/subscribers", cai).status() == 201
    expect names_out(tom, kulusuk) == ["ane", "cai"]

    expect pia.delete("{kulusuk}/faults/old/1").status() == 204
    expect pia.delete("{kulusuk}/subscribers/cai").status() == 204
    expect pia.delete("{kulusuk}/subscribers/cai").status() == 404
    expect names_out(tom, kulusuk) == []
  })
}

test "a subscriber can't be removed while a join to their house is still to be reported"
    with scenarios {
  in_kulusuk((pia, tom) => {
    sheet = upload(tom, kulusuk, kulusuk_sheet())
    expect approve(pia, sheet).status() == 200
    refusal = pia.delete("{kulusuk}/subscribers/ane")
    expect refusal.status() == 409 and refusal.text_at("error") == "conflict"
    expect report(tom, sheet, [3, 4]).status() == 200
    expect pia.delete("{kulusuk}/subscribers/ane").status() == 204
    expect report(tom, sheet, [1, 2, 5, 6, 7, 8]).text_at("status") == "finished"
  })
}

test "a house that's still joined in one cabinet can't be given an end in another" with scenarios {
  in_kulusuk((pia, tom) => {
    subscribers = "{kulusuk}/subscribers"
    moved = `{"name":"ane","port":3,"cabinet":"ex"}`
    expect pia.delete("{subscribers}/ane").status() == 204
    refusal = pia.post(subscribers, moved)
    expect refusal.status() == 409 and refusal.text_at("error") == "joined_elsewhere"

    // She can come back to where she was, and her line is as she left it.
    expect pia.post(subscribers, `{"name":"ane","port":1,"cabinet":"hill"}`).status() == 201
    expect names_out(tom, kulusuk) == []

    expect pia.delete("{subscribers}/ane").status() == 204
    sheet = upload(tom, kulusuk, sheet_with(numbered([
      (:disconnect, "hill", :house("ane"), :pair("old", 1)),
    ])))
    expect approve(pia, sheet).status() == 200
    expect report(tom, sheet, [1]).status() == 200
    expect pia.post(subscribers, moved).status() == 201 and names_out(tom, kulusuk) == ["ane"]
  })
}
