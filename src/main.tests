// Starts the real server on a simulated network, disk and clock, and tests all of its routes at
// once. The tests of each subject are in scenes/.
import server/access_test { Customer }
import server/request_search
import server/scenarios
import ./scenes/helpers/kulusuk { cai, kulusuk_records, kulusuk_sheet }
import ./scenes/helpers/requests { amendment_path, approve, cancel, propose, report, upload }
import ./scenes/helpers/saattut { ane_over }
import ./scenes/helpers/staff { hire, log_in, sign_up }

const admin_settings: List<Text> = ["ADMIN_NAME=root", "ADMIN_PASSWORD=root password"]

pub fn with_server(scenario: fn()) { scenarios.run(main, settings: admin_settings, scenario) }

// Sends each route a request that works, for the next two tests to start from.
fn set_up_staff(name: Str) -> Customer {
  (planner, technician) = (hire("{name}-p", :planner), hire("{name}-t", :technician))
  visitor = sign_up("{name}-v")
  path = "/settlements/{name}"

  // To try each kind of wire in a join, the access test cuts this first request down to the first
  // item of each list. Those have to make sense alone: the first fault is on the first cable, and
  // the first subscriber lives in the first join's cabinet.
  at_exchange = kulusuk_records("{name}-2")
    .replace(`"subscribers":[`, `"subscribers":[{"name":"dina","port":4,"cabinet":"ex"},`)
    .replace(`"joins":[`, `"joins":[{"at":"ex","a":{"port":4},"b":{"house":"dina"}},`)
    .replace(`["new",4]`, `["old",2],["new",4]`)
  expect planner.post("/settlements", at_exchange).status() == 201
  expect planner.post("/settlements", kulusuk_records(name)).status() == 201

  cable = `{"name":"spare","from":"ex","to":"hill","pairs":4}`
  expect planner.post("{path}/cables", cable).status() == 201
  expect planner.post("{path}/cables", cable.replace("spare", "wrong")).status() == 201
  expect planner.delete("{path}/cables/wrong").status() == 204
  expect planner.post("{path}/subscribers", cai).status() == 201
  expect planner.delete("{path}/subscribers/cai").status() == 204
  expect technician.put("{path}/faults/new/3", "").status() == 204
  expect planner.delete("{path}/faults/new/3").status() == 204
  sheet = upload(technician, path, kulusuk_sheet())
  expect approve(planner, sheet).status() == 200
  expect report(technician, sheet, [1, 2]).status() == 200
  withdrawn = amendment_path(propose(technician, sheet, [3], ane_over(3)), sheet)
  expect technician.delete(withdrawn).status() == 204
  spare = amendment_path(
    propose(technician, sheet, [], [(:join, "ex", :port(9), :pair("spare", 1))]),
    sheet,
  )
  expect approve(planner, spare).status() == 200
  expect propose(technician, sheet, [9], []).status() == 201
  expect cancel(planner, upload(technician, path, kulusuk_sheet())).status() == 200
  expect technician.delete(upload(technician, path, kulusuk_sheet())).status() == 204
  Customer {
    people: [log_in("root"), planner, technician, visitor],
    refused: [
      (visitor, "/* except /join /login /logout /healthz"),
      (technician, "POST DELETE /* except /join /login /logout /settlements/:settlement/sheets/*"),
      (technician, "/settlements/:settlement/sheets/:id/approve"),
      (technician, "/settlements/:settlement/sheets/:id/cancel"),
      (technician, "/settlements/:settlement/sheets/:id/amendments/:amendment_id/approve"),
      (technician, "/members/*"),
      (planner, "/members/*"),
    ],
  }
}

test "each route refuses those who lack its role" with scenarios {
  set_time_limit(5m)
  access_test.run(with_server, set_up_staff, [:shared("/*")])
}

// This sends thousands of generated requests, and fails if one breaks a rule in rules.stet, causes
// a panic or gets a 500.
test "no sequence of requests breaks a rule" (seed: request_search.Seed) with scenarios {
  set_time_limit(5m)
  request_search.run(with_server, seed, set_up_staff)
}
