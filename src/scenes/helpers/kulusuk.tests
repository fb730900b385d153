// A settlement of two lines, for scenes in which one is moved and the other isn't yet.
import json
import server/scenarios { TestClient }
import /src/main { with_server }
import /src/village { cutover }
import ./requests { sheet_with }
import ./staff { hire }

pub const kulusuk = "/settlements/kulusuk"

// Ane's and Bo's lines run over the old cable, on pairs 1 and 2. The new one lies beside it.
pub fn kulusuk_records(name: Str = "kulusuk") -> Text {
  json.object().put("name", name).finish().trim_suffix("}")
    + `,"exchange":"ex",`
    + [
      `"cables":[{"name":"old","from":"ex","to":"hill","pairs":2},`,
      `{"name":"new","from":"ex","to":"hill","pairs":4}],`,
      `"subscribers":[{"name":"ane","port":1,"cabinet":"hill"},`,
      `{"name":"bo","port":2,"cabinet":"hill"}],`,
      `"joins":[{"at":"ex","a":{"port":1},"b":{"pair":["old",1]}},`,
      `{"at":"hill","a":{"pair":["old",1]},"b":{"house":"ane"}},`,
      `{"at":"ex","a":{"port":2},"b":{"pair":["old",2]}},`,
      `{"at":"hill","a":{"pair":["old",2]},"b":{"house":"bo"}}],`,
      `"faulty_pairs":[["new",4]]}`,
    ].join("")
}

pub const cai = `{"name":"cai","port":3,"cabinet":"hill"}`

// Moves both of Kulusuk's lines to the new cable, Ane's in steps 1 to 4 and Bo's in 5 to 8.
pub fn kulusuk_sheet() -> Text { sheet_with(cutover()) }

// Runs a scene with Pia the planner and Tom the technician, with Kulusuk entered.
pub fn in_kulusuk(scene: fn(TestClient, TestClient)) {
  with_server(() => {
    (pia, tom) = (hire("pia", :planner), hire("tom", :technician))
    expect pia.post("/settlements", kulusuk_records()).status() == 201
    scene(pia, tom)
  })
}
