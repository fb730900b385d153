// The requests that scenes send, and ways to read their replies. A settlement, a sheet or an
// amendment is given by its path.
import json
import server/scenarios { Reply, TestClient }
import /src/planned_steps { PlannedStep }
import /src/steps { Step }
import /src/village { Row, numbered }

// Steps as they're sent, without their numbers.
fn planned(steps: [Step]) -> List<PlannedStep> {
  steps.map(step => PlannedStep { action: step.action, at: step.at, a: step.a, b: step.b })
}

pub fn sheet_with(steps: [Step]) -> Text {
  json.object().put("title", "Cutover").put("steps", planned(steps)).finish()
}

// A sheet of this many steps, none of which can be done.
pub fn filler(size: Size) -> Text {
  step = `{"action":"join","at":"x","a":{"port":1},"b":{"port":2}}`
  `{"title":"Filler","steps":[` + List.filled(size, step).join(",") + "]}"
}

// Expects the sheet to be saved, and returns its path.
pub fn upload(client: TestClient, settlement: Str, body: Str) -> Text {
  reply = client.post("{settlement}/sheets", body)
  expect reply.status() == 201
  "{settlement}/sheets/{reply.text_at("id")}"
}

// `path` is a sheet's or an amendment's.
pub fn approve(client: TestClient, path: Str) -> Reply { client.post("{path}/approve", "") }

pub fn cancel(client: TestClient, sheet: Str) -> Reply { client.post("{sheet}/cancel", "") }

pub fn report(client: TestClient, sheet: Str, numbers: List<Int>) -> Reply {
  client.post("{sheet}/commits", json.object().put("steps", numbers).finish())
}

pub fn propose(client: TestClient, sheet: Str, drop: List<Int>, add: [Row]) -> Reply {
  body = json.object().put("reason", "Spare").put("drop", drop).put("add", planned(numbered(add)))
  client.post("{sheet}/amendments", body.finish())
}

// The path of the amendment that this reply to a proposal has added.
pub fn amendment_path(proposed: Reply, sheet: Str) -> Text {
  expect proposed.status() == 201
  last = proposed.int_at("amendments.size") - 1
  "{sheet}/amendments/{proposed.text_at("amendments.{last}.id")}"
}

pub fn names_out(client: TestClient, settlement: Str) -> List<Text> {
  reply = client.get("{settlement}/outages")
  List.filled_by(reply.int_at("outages.size"), i => reply.text_at("outages.{i}.subscriber"))
}

pub fn numbers_at(reply: Reply, field: Str) -> List<Int> {
  json.decode<List<Step>>(reply.json_at(field)).map(step => step.number)
}

pub fn is_conflict(reply: Reply, code: Str) -> Bool {
  reply.status() == 409 and reply.text_at("error") == code
}

pub fn expect_sheet(reply: Reply, status: Str, remaining: List<Int>) {
  expect reply.status() == 200 and reply.text_at("status") == status
  expect numbers_at(reply, "remaining") == remaining
}
