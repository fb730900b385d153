// The settlement of README.md's example, which has one line.
import server/scenarios { Reply, TestClient }
import /src/main { with_server }
import /src/names { PairNumber }
import /src/village { Row, numbered }
import ./requests { approve, cancel, sheet_with, upload }
import ./staff { hire }

pub const saattut = "/settlements/saattut"
pub const elsewhere = "/settlements/elsewhere"

// Ane's line runs over pair 3 of the old cable, and the new one's pair 1 is faulty.
pub fn saattut_records() -> Text {
  [
    `{"name":"saattut","exchange":"ex",`,
    `"cables":[{"name":"old","from":"ex","to":"hill","pairs":10},`,
    `{"name":"new","from":"ex","to":"hill","pairs":20}],`,
    `"subscribers":[{"name":"ane","port":1,"cabinet":"hill"}],`,
    `"joins":[{"at":"ex","a":{"port":1},"b":{"pair":["old",3]}},`,
    `{"at":"hill","a":{"pair":["old",3]},"b":{"house":"ane"}}],`,
    `"faulty_pairs":[["new",1]]}`,
  ].join("")
}

// Runs a scene with Pia and Tom, with Saattut and the empty `elsewhere` entered.
pub fn in_saattut(scene: fn(TestClient, TestClient)) {
  with_server(() => {
    (pia, tom) = (hire("pia", :planner), hire("tom", :technician))
    expect pia.post("/settlements", saattut_records()).status() == 201
    expect pia.post("/settlements", `{"name":"elsewhere","exchange":"ex"}`).status() == 201
    scene(pia, tom)
  })
}

// Four steps that move Ane to the new cable's pair 2.
pub fn hill_sheet() -> Text {
  sheet_with(numbered([
    (:disconnect, "ex", :port(1), :pair("old", 3)),
    (:join, "ex", :port(1), :pair("new", 2)),
    (:disconnect, "hill", :pair("old", 3), :house("ane")),
    (:join, "hill", :pair("new", 2), :house("ane")),
  ]))
}

// Returns the path of a hill sheet that's been approved, and then canceled.
pub fn call_off_hill_sheet(pia: TestClient, tom: TestClient) -> Text {
  sheet = upload(tom, saattut, hill_sheet())
  expect approve(pia, sheet).status() == 200
  expect cancel(pia, sheet).status() == 200
  sheet
}

// Runs a scene in which Pia has approved Tom's hill sheet. It's given that sheet's path.
pub fn with_hill_sheet_under_way(scene: fn(TestClient, TestClient, Str)) {
  in_saattut((pia, tom) => {
    sheet = upload(tom, saattut, hill_sheet())
    expect approve(pia, sheet).status() == 200
    scene(pia, tom, sheet)
  })
}

// The joins that take Ane's line over this pair of the new cable.
pub fn ane_over(number: PairNumber) -> List<Row> {
  [
    (:join, "ex", :port(1), :pair("new", number)),
    (:join, "hill", :pair("new", number), :house("ane")),
  ]
}

// Expects that Ane alone is out, with a dead end at the hill on this pair of the new cable.
pub fn expect_dead_end(reply: Reply, number: PairNumber, list: Str = "outages") {
  expect reply.int_at("{list}.size") == 1 and reply.text_at("{list}.0.subscriber") == "ane"
  expect reply.text_at("{list}.0.condition") == "dead_end"
  expect reply.json_at("{list}.0.ends") == `{"at":"hill","wire":{"pair":["new",` + "{number}]}}"
}
