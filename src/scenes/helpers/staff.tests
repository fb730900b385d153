// Signs people up and gives them roles, on a server that main.tests has started.
import json
import server/scenarios { TestClient, anonymous, as_user }
import /src/access { Role }

pub fn sign_up(name: Str) -> TestClient {
  as_user(name).with_login(anonymous().post("/join", "name={name}&password={name}+password", :form))
}

pub fn log_in(name: Str) -> TestClient {
  as_user(name)
    .with_login(anonymous().post("/login", "name={name}&password={name}+password", :form))
}

pub fn hire(name: Str, role: Role) -> TestClient {
  member = sign_up(name)
  expect give_role(log_in("root"), name, role) == 204
  member
}

pub fn give_role(admin: TestClient, name: Str, role: Role) -> Int {
  admin.put("/members/{name}/role", json.object().put("role", role.name).finish()).status()
}
