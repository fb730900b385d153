// Members and their roles.
import server/scenarios { anonymous, kill, start }
import /src/access { Role }
import /src/main { with_server }
import ./helpers/staff { give_role, hire, log_in, sign_up }

test "only an admin gives roles, and one that's taken away ends at once" with scenarios {
  with_server(() => {
    (pia, tom) = (hire("pia", :planner), hire("tom", :technician))
    expect tom.get("/settlements").status() == 200
    expect give_role(pia, "tom", :planner) == 403
    expect give_role(log_in("root"), "nobody", :planner) == 404
    expect give_role(log_in("root"), "root", :visitor) == 403
    expect give_role(log_in("root"), "tom", :visitor) == 204
    expect tom.get("/settlements").status() == 403
  })
}

test "the admin who's named at startup can dismiss another admin" with scenarios {
  with_server(() => {
    (root, eve) = (log_in("root"), hire("eve", :admin))
    _ = hire("ida", :admin)
    for name in ["ida", "root", "eve"] { expect give_role(eve, name, :visitor) == 403 }

    expect give_role(root, "eve", :visitor) == 204
    expect eve.get("/settlements").status() == 403
    expect give_role(root, "root", :planner) == 403
    expect root.put("/members/ida/role", `{"role":4}`).status() == 400
  })
}

// Root and Boss are named at startup, and the others join.
type Person = root | boss | eve | ida | tom
data RoleChange { by: Person, of: Person, role: Role }
type RoleChanges = List<RoleChange> where it.size <= 12

fn Person.is_named_at_startup(self) -> Bool { self is :root | :boss }

test "whatever roles have been given, just the right people can change them" (changes: RoleChanges)
    with scenarios {
  with_server(() => {
    kill()
    start(["ADMIN_NAME=boss", "ADMIN_PASSWORD=boss password"])
    clients = [
      log_in("root"),
      log_in("boss"),
      hire("eve", :admin),
      hire("ida", :admin),
      sign_up("tom"),
    ]
    var roles: List<Role> = [:admin, :admin, :admin, :admin, :visitor]

    // At the end, Root takes back every role that the route has given.
    dismissals = Person.all.map(person => RoleChange { by: :root, of: person, role: :visitor })
    for change in changes + dismissals {
      (by, of) = (Int(change.by), Int(change.of))
      is_allowed = if change.by.is_named_at_startup() {
        not change.of.is_named_at_startup()
      } else {
        roles[by] == :admin and roles[of] != :admin
      }

      expect give_role(clients[by], change.of.name, change.role)
        == if is_allowed { 204 } else { 403 }
      if is_allowed { roles[of] = change.role }
      expect clients[of].get("/settlements").status()
        == if roles[of] == :visitor { 403 } else { 200 }
    }
  })
}

test "logging out ends just that session, for good, and the health check needs none"
    with scenarios {
  with_server(() => {
    (first, second) = (hire("tom", :technician), log_in("tom"))
    expect first.post("/logout", "").status() == 204
    expect first.get("/settlements").status() == 401

    kill()
    start([])
    expect first.get("/settlements").status() == 401 and second.get("/settlements").status() == 200
    expect anonymous().get("/healthz").status() == 200
  })
}
