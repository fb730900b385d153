// Reports on a sheet that has been canceled.
import tasks
import server/scenarios { kill, move_clock, start }
import ./helpers/kulusuk { kulusuk, kulusuk_records, kulusuk_sheet }
import ./helpers/requests { approve, cancel, is_conflict, names_out, numbers_at, report, upload }
import ./helpers/saattut { call_off_hill_sheet, hill_sheet, in_saattut, saattut }

test "work that's reported after a cancellation is recorded" with scenarios {
  in_saattut((pia, tom) => {
    sheet = call_off_hill_sheet(pia, tom)
    expect is_conflict(report(tom, sheet, [2]), "out_of_order")

    partial = report(tom, sheet, [1, 2])
    expect partial.status() == 200 and partial.text_at("status") == "canceled"
    expect numbers_at(partial, "remaining") == [3, 4]
    expect names_out(tom, saattut) == ["ane"]
      and partial.text_at("outages.0.condition") == "dead_end"
    expect partial.json_at("outages.0.ends") == `{"at":"hill","wire":{"pair":["new",2]}}`

    // The second is a repeat.
    for _ in 0..2 {
      last = report(tom, sheet, [3, 4])
      expect last.text_at("status") == "canceled" and last.int_at("remaining.size") == 0
      expect last.int_at("commits.size") == 2 and names_out(tom, saattut) == []
    }
  })
}

test "a late report counts in the check of a sheet that's been uploaded since" with scenarios {
  in_saattut((pia, tom) => {
    first = call_off_hill_sheet(pia, tom)
    second = upload(tom, saattut, hill_sheet())
    expect report(tom, first, [1]).status() == 200
    expect tom.get(second).json_at("check.conflicts") == `[{"step":1,"reason":"not_joined"}]`
    expect is_conflict(approve(pia, second), "check_failed")
  })
}

test "a later approval ends a canceled sheet's reports for good, whatever the clock says"
    with scenarios {
  in_saattut((pia, tom) => {
    first = call_off_hill_sheet(pia, tom)
    move_clock(each(0s, -30s, -1h))
    second = upload(tom, saattut, hill_sheet())
    expect approve(pia, second).status() == 200
    expect is_conflict(report(tom, first, [1]), "canceled")

    expect cancel(pia, second).status() == 200
    kill()
    start([])
    expect is_conflict(report(tom, first, [1]), "canceled") and names_out(tom, saattut) == []
    expect report(tom, second, [1]).status() == 200 and names_out(tom, saattut) == ["ane"]
  })
}

test "only an approval in the same settlement ends them, even of a sheet that's older"
    with scenarios {
  in_saattut((pia, tom) => {
    older = upload(tom, saattut, hill_sheet())
    sheet = call_off_hill_sheet(pia, tom)
    expect pia.post("/settlements", kulusuk_records()).status() == 201
    expect approve(pia, upload(tom, kulusuk, kulusuk_sheet())).status() == 200
    expect report(tom, sheet, [5]).text_at("error") == "no_such_step"

    expect approve(pia, older).status() == 200
    expect report(tom, older, [1, 2, 3, 4]).text_at("status") == "finished"
    expect is_conflict(report(tom, sheet, [5]), "canceled")
  })
}

test "a canceled draft takes no reports" with scenarios {
  in_saattut((pia, tom) => {
    sheet = upload(tom, saattut, hill_sheet())
    expect cancel(pia, sheet).status() == 200
    expect is_conflict(report(tom, sheet, [1]), "canceled") and names_out(tom, saattut) == []
  })
}

test "a canceled sheet doesn't hold up a subscriber's removal" with scenarios {
  in_saattut((pia, tom) => {
    sheet = call_off_hill_sheet(pia, tom)
    expect report(tom, sheet, [1]).status() == 200
    expect pia.delete("{saattut}/subscribers/ane").status() == 204
    expect is_conflict(report(tom, sheet, [3, 4]), "out_of_order")
    expect report(tom, sheet, [3]).status() == 200
  })
}

test "of a late report and an approval that arrive together, only one goes ahead" with scenarios {
  in_saattut((pia, tom) => {
    first = call_off_hill_sheet(pia, tom)
    second = upload(tom, saattut, hill_sheet())
    replies = simulate(only: [], () => tasks.map_index(2, i => {
      if i == 0 { report(tom, first, [1]) } else { approve(pia, second) }
    }))

    if names_out(tom, saattut) == ["ane"] {
      expect replies[0].status() == 200 and is_conflict(replies[1], "check_failed")
    } else {
      expect is_conflict(replies[0], "canceled") and replies[1].status() == 200
    }
  })
}
