// Uploading, listing, approving and canceling sheets.
import tasks
import server/scenarios { wait }
import /src/village { cutover, numbered }
import ./helpers/kulusuk { in_kulusuk, kulusuk, kulusuk_records, kulusuk_sheet }
import ./helpers/requests { approve, cancel, names_out, report, sheet_with, upload }
import ./helpers/saattut { hill_sheet, in_saattut, saattut }
import ./helpers/staff { hire }

fn hill_sheet_titled(title: Str) -> Text { hill_sheet().replace("Cutover", title) }

test "an upload is checked, and changes no wiring" with scenarios {
  in_kulusuk((pia, tom) => {
    reply = tom.post("{kulusuk}/sheets", sheet_with(cutover()[..7]))
    expect reply.status() == 201 and reply.json_at("check.passes") == "false"
    expect reply.text_at("check.outages.0.subscriber") == "bo"
    expect reply.text_at("check.outages.0.condition") == "dead_end"

    sheet = pia.get(upload(tom, kulusuk, kulusuk_sheet()))
    expect sheet.json_at("check.passes") == "true" and sheet.text_at("uploaded.by") == "tom"
    expect pia.get(kulusuk).body == kulusuk_records()
    expect tom.post("{kulusuk}/sheets", sheet_with([])).status() == 400
    expect tom.post("/settlements/nowhere/sheets", kulusuk_sheet()).status() == 404
  })
}

test "a check lists the disconnections that can't be done, and then the joins" with scenarios {
  in_saattut((_, tom) => {
    steps = numbered([
      (:join, "hill", :pair("new", 2), :pair("new", 2)),
      (:disconnect, "ex", :port(1), :pair("old", 3)),
      (:disconnect, "ex", :port(1), :pair("old", 3)),
      (:join, "hill", :port(1), :pair("new", 2)),
    ])

    reply = tom.post("{saattut}/sheets", sheet_with(steps))
    expect reply.status() == 201 and reply.text_at("status") == "proposed"
    expect reply.json_at("check.passes") == "false"
    expect reply.json_at("check.conflicts")
      == `[{"step":3,"reason":"not_joined"},{"step":1,"reason":"same_end"},`
        + `{"step":4,"reason":"no_such_end"}]`
    expect reply.json_at("check.outages")
      == `[{"subscriber":"ane","port":1,"condition":"dead_end","path":[],"faulty_pairs":[],`
        + `"ends":{"at":"ex","wire":{"port":1}}}]`
  })
}

test "an upload that's sent again under its key gets the first reply" with scenarios {
  in_saattut((_, tom) => {
    keyed = tom.with_header("idempotency-key", "hill")
    first = keyed.post("{saattut}/sheets", hill_sheet())
    second = keyed.post("{saattut}/sheets", hill_sheet())
    expect first.status() == 201 and second.status() == 201 and second.body == first.body
    expect not first.contains("x-already-done") and second.header("x-already-done") == "1"
    expect tom.get("{saattut}/sheets").int_at("sheets.size") == 1
  })
}

test "an upload has to be valid UTF-8" with scenarios {
  in_saattut((_, tom) => {
    var body = hill_sheet_titled("?").into_bytes()
    at = body.find('?') else panic("that's its title")
    body[at] = 0xFF
    reply = tom.call_with_bytes("POST", "{saattut}/sheets", body)
    expect reply.status() == 400 and reply.text_at("error") == "bad_request"
    expect reply.text_at("message") == "the body isn't valid UTF-8"
  })
}

test "sheets are listed in pages, newest first" with scenarios {
  in_kulusuk((pia, tom) => {
    for size in 1..=3 { _ = upload(tom, kulusuk, sheet_with(cutover()[..size])) }
    first = pia.get("{kulusuk}/sheets?limit=2")
    expect first.int_at("sheets.size") == 2 and first.int_at("sheets.0.steps_remaining") == 3
    rest = pia.get("{kulusuk}/sheets?from={first.text_at("next")}")
    expect rest.int_at("sheets.size") == 1 and rest.int_at("sheets.0.steps_remaining") == 1
  })
}

test "a title may have 200 characters, and a page has 50 sheets unless it asks for 1 to 200"
    with scenarios {
  in_saattut((_, tom) => {
    (sheets, longest) = ("{saattut}/sheets", "æ".repeat(200))
    _ = upload(tom, saattut, hill_sheet_titled(longest))
    expect tom.post(sheets, hill_sheet_titled("{longest}æ")).status() == 400
    for _ in 0..50 { _ = upload(tom, saattut, hill_sheet_titled("Hill")) }

    first = tom.get(sheets)
    expect first.int_at("sheets.size") == 50
    rest = tom.get("{sheets}?from={first.text_at("next")}")
    expect rest.int_at("sheets.size") == 1 and rest.text_at("sheets.0.title") == longest
    expect not rest.body.contains(`"next"`)

    expect tom.get("{sheets}?limit=200").status() == 200
    for limit in [0, 201] { expect tom.get("{sheets}?limit={limit}").status() == 400 }
  })
}

test "a sheet is checked again at its approval, and at every look after that" with scenarios {
  in_kulusuk((pia, tom) => {
    sheet = upload(tom, kulusuk, kulusuk_sheet())
    expect approve(tom, sheet).status() == 403
    expect approve(pia, upload(pia, kulusuk, kulusuk_sheet())).text_at("error") == "own_sheet"

    expect tom.put("{kulusuk}/faults/new/2", "").status() == 204
    expect approve(pia, sheet).text_at("error") == "check_failed"
    expect pia.delete("{kulusuk}/faults/new/2").status() == 204
    approved = approve(pia, sheet)
    expect approved.text_at("status") == "approved" and approved.text_at("approved.by") == "pia"

    expect tom.put("{kulusuk}/faults/new/1", "").status() == 204
    expect tom.get(sheet).text_at("status") == "suspended"
    expect tom.get(sheet).text_at("check.outages.0.subscriber") == "ane"
    expect tom.get("{kulusuk}/sheets").text_at("sheets.1.status") == "suspended"
  })
}

// With `only: []` there are no faults, and just the order of the server's tasks changes.
test "of two sheets that are approved at once, only one goes ahead" with scenarios {
  in_kulusuk((pia, tom) => {
    paths = [upload(tom, kulusuk, kulusuk_sheet()), upload(tom, kulusuk, kulusuk_sheet())]
    replies = simulate(only: [], () => tasks.map_index(2, i => approve(pia, paths[i])))
    expect replies.count(reply => reply.status() == 200) == 1
    expect replies.count(reply => reply.contains("another_under_way")) == 1
  })
}

test "a sheet says who did each thing, and when" with scenarios {
  in_kulusuk((pia, tom) => {
    (tina, per) = (hire("tina", :technician), hire("per", :planner))
    sheet = upload(tom, kulusuk, kulusuk_sheet())
    wait(1h)
    expect approve(pia, sheet).status() == 200
    wait(1h)
    expect report(tina, sheet, [1]).status() == 200
    wait(1h)
    expect report(tom, sheet, [1, 2]).status() == 200
    wait(1h)
    shown = cancel(per, sheet)

    // A scene starts just after 09:00.
    for (part, name, hour) in [
      ("uploaded", "tom", "T09:"),
      ("approved", "pia", "T10:"),
      ("commits.0", "tina", "T11:"),
      ("commits.1", "tom", "T12:"),
      ("canceled", "per", "T13:"),
    ] {
      expect shown.text_at("{part}.by") == name and shown.text_at("{part}.at").contains(hour)
    }
  })
}

test "a sheet that's canceled halfway makes way for one that starts from there" with scenarios {
  in_kulusuk((pia, tom) => {
    sheet = upload(tom, kulusuk, kulusuk_sheet())
    expect approve(pia, sheet).status() == 200
    expect report(tom, sheet, [1]).status() == 200

    undo = upload(tom, kulusuk, sheet_with(numbered([(:join, "ex", :port(1), :pair("old", 1))])))
    expect approve(pia, undo).text_at("error") == "another_under_way"
    expect cancel(pia, sheet).text_at("canceled.by") == "pia"
    expect names_out(tom, kulusuk) == ["ane"]

    expect approve(pia, undo).status() == 200
    expect report(tom, sheet, [2]).text_at("error") == "canceled"
      and names_out(tom, kulusuk) == ["ane"]
    expect report(tom, undo, [1]).text_at("status") == "finished" and names_out(tom, kulusuk) == []
  })
}
