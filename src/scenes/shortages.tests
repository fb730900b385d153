// A server that's short of disk or memory. The scripts in test/ try that at full size.
import runtime
import server/scenarios { anonymous, kill, set_disk_fault, start }
import ./helpers/kulusuk { in_kulusuk, kulusuk, kulusuk_records, kulusuk_sheet }
import ./helpers/requests { approve, names_out, report, upload }

test "a report that a full disk refuses records nothing, and is saved once there's room"
    with scenarios {
  in_kulusuk((pia, tom) => {
    sheet = upload(tom, kulusuk, kulusuk_sheet())
    expect approve(pia, sheet).status() == 200
    expect report(tom, sheet, [1]).status() == 200

    set_disk_fault(:full)
    expect report(tom, sheet, [5]).status() == 507
    expect names_out(tom, kulusuk) == ["ane"]

    set_disk_fault(:ok)
    kill()
    start([])
    expect names_out(tom, kulusuk) == ["ane"]
    expect report(tom, sheet, [5]).status() == 200
    expect names_out(tom, kulusuk) == ["ane", "bo"]
  })
}

test "a plan's other refusals come before the one for room" with scenarios {
  in_kulusuk((pia, tom) => {
    draft = upload(tom, kulusuk, kulusuk_sheet())
    proposal = `{"reason":"x","drop":[1]}`
    runtime.simulate_memory_shortage(true)
    expect anonymous().post("/settlements", kulusuk_records("nuuk")).status() == 401
    expect tom.post("/settlements", kulusuk_records("nuuk")).status() == 403
    expect pia.post("/settlements", kulusuk_records("Nuuk")).status() == 400
    expect pia.post("/settlements", kulusuk_records()).status() == 409
    expect tom.post("{draft}0/amendments", proposal).status() == 404
    expect tom.post("{draft}/amendments", proposal).status() == 409
    expect pia.post("/settlements", kulusuk_records("nuuk")).status() == 507
  })
}
