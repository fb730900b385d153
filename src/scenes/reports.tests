// Reports on a sheet that's under way.
import json
import tasks
import server/scenarios { TestClient }
import /src/steps { Step }
import /src/village { cutover }
import ./helpers/kulusuk { in_kulusuk, kulusuk, kulusuk_sheet }
import ./helpers/requests { approve, cancel, names_out, report, upload }

// Each report takes one line off the exchange, so the sheet and the outage list have to move
// together.
fn expect_records_agree(client: TestClient, sheet: Str) {
  remaining = json.decode<List<Step>>(client.get(sheet).json_at("remaining"))
  for (number, name) in [(1, "ane"), (5, "bo")] {
    expect names_out(client, kulusuk).has(name) == not remaining.any(step => step.number == number)
  }
}

test "a commit answers with the steps that remain and the subscribers who are out" with scenarios {
  in_kulusuk((pia, tom) => {
    (sheet, next) = (upload(tom, kulusuk, kulusuk_sheet()), upload(tom, kulusuk, kulusuk_sheet()))
    expect report(tom, sheet, [1]).text_at("error") == "not_approved"
    expect approve(pia, sheet).status() == 200
    expect report(tom, sheet, [1, 4]).text_at("message") == "step 4 can't be done yet: end_in_use"
    expect report(tom, sheet, [1, 9]).status() == 400
    expect names_out(tom, kulusuk) == []

    partial = report(tom, sheet, [1, 2, 3, 4, 5])
    expect partial.json_at("remaining") == json.encode(cutover()[5..])
    expect partial.int_at("outages.size") == 1 and partial.text_at("outages.0.subscriber") == "bo"
    expect partial.text_at("commits.0.by") == "tom" and names_out(tom, kulusuk) == ["bo"]

    expect report(tom, sheet, [6, 7, 8]).text_at("status") == "finished"
      and names_out(tom, kulusuk) == []
    expect tom.get("{kulusuk}/subscribers/bo").json_at("path") == `[["new",2]]`
    expect approve(pia, next).text_at("error") == "check_failed"  // It's out of date.
  })
}

// This runs many times, each with a different fault inside `simulate`: a crash, a power loss, a
// full disk or a failed sync, at each write and sync in turn.
test "whatever fails, a report is saved whole or not at all, and can be sent again" with scenarios {
  set_time_limit(5m)
  in_kulusuk((pia, tom) => {
    sheet = upload(tom, kulusuk, kulusuk_sheet())
    expect approve(pia, sheet).status() == 200
    reports: List<List<Int>> = [[1, 2], [5, 6]]
    replies = simulate(() => tasks.map_index(2, i => report(tom, sheet, reports[i])))

    expect_records_agree(tom, sheet)
    for i, name in ["ane", "bo"] {
      if replies[i].end is :status(200) { expect names_out(tom, kulusuk).has(name) }
    }

    for numbers in reports { expect report(tom, sheet, numbers).status() == 200 }
    expect tom.get(sheet).int_at("commits.size") == 2
      and tom.get(sheet).int_at("remaining.size") == 4
    expect_records_agree(tom, sheet)
  })
}

test "a report, a fault and a cancellation that arrive together lose nothing" with scenarios {
  in_kulusuk((pia, tom) => {
    sheet = upload(tom, kulusuk, kulusuk_sheet())
    expect approve(pia, sheet).status() == 200
    statuses = simulate(only: [], () => tasks.map_index(3, i => match i {
      0 => report(tom, sheet, [1]).status()
      1 => tom.put("{kulusuk}/faults/new/3", "").status()
      else => cancel(pia, sheet).status()
    }))

    expect statuses == [200, 204, 200] and names_out(tom, kulusuk) == ["ane"]
    expect tom.get(sheet).text_at("status") == "canceled"
    expect tom.get(kulusuk).int_at("faulty_pairs.size") == 2
    expect_records_agree(tom, sheet)
  })
}
