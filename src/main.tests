// These tests run the real server on a simulated network, disk and clock.
import server/scenarios { TestClient, anonymous, as_user, kill, start }

const admin_settings: List<Text> = ["ADMIN_NAME=root", "ADMIN_PASSWORD=root password"]

fn with_server(scenario: fn()) { scenarios.run(main, settings: admin_settings, scenario) }

fn sign_up(name: Str) -> TestClient {
  as_user(name).with_login(anonymous().post("/join", "name={name}&password={name}+password", :form))
}

fn log_in(name: Str) -> TestClient {
  as_user(name)
    .with_login(anonymous().post("/login", "name={name}&password={name}+password", :form))
}

test "a settlement needs a planner, and survives a crash" with scenarios {
  with_server(() => {
    records = `{"name":"saattut","exchange":"ex"}`
    expect anonymous().post("/settlements", records).status() == 401
    expect sign_up("eve").post("/settlements", records).status() == 403
    expect log_in("root").post("/settlements", records).status() == 201

    kill()
    start([])
    expect log_in("root").post("/settlements", records).text_at("error") == "name_taken"
  })
}

test "records that are refused say which entry is at fault" with scenarios {
  with_server(() => {
    cable = `{"name":"old","from":"ex","to":"hill","pairs":10}`
    records = `{"name":"saattut","exchange":"ex","cables":[` + "{cable},{cable}]}"
    reply = log_in("root").post("/settlements", records)
    expect reply.status() == 409 and reply.text_at("field") == "cables[1]"
  })
}
