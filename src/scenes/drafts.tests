// The limits on a member's drafts, and removing one.
import tasks
import server/scenarios { TestClient, kill, start }
import ./helpers/requests { approve, cancel, filler, is_conflict, upload }
import ./helpers/saattut { elsewhere, hill_sheet, in_saattut, saattut }
import ./helpers/staff { hire, log_in }

fn expect_too_many_drafts(client: TestClient, settlement: Str, body: Str, limit: Str) {
  path = "{settlement}/sheets"
  listed = client.get(path).body
  reply = client.post(path, body)
  expect is_conflict(reply, "too_many_drafts") and reply.text_at("message").contains(limit)
  expect client.get(path).body == listed
}

test "a member's drafts may hold 60,000 steps, and count until they're removed" with scenarios {
  set_time_limit(2m)
  in_saattut((pia, tom) => {
    fillers = List.filled_by(3, _ => upload(tom, saattut, filler(20_000)))
    expect_too_many_drafts(tom, saattut, hill_sheet(), "60000")
    expect_too_many_drafts(tom, elsewhere, filler(1), "60000")
    _ = upload(pia, saattut, hill_sheet())

    expect cancel(pia, fillers[0]).status() == 200
    expect_too_many_drafts(tom, saattut, hill_sheet(), "60000")
    kill()
    start([])
    expect_too_many_drafts(tom, saattut, hill_sheet(), "60000")

    expect tom.delete(fillers[0]).status() == 204
    expect tom.get(fillers[0]).status() == 404
    listed = tom.get("{saattut}/sheets")
    expect listed.int_at("sheets.size") == 3 and not listed.contains("canceled")
    _ = upload(tom, saattut, hill_sheet())
  })
}

test "a member may have 100 drafts in all, and one that's approved stops counting" with scenarios {
  in_saattut((pia, tom) => {
    author = if each(false, true) { log_in("root") } else { tom }
    hill = upload(author, saattut, hill_sheet())
    for _ in 0..99 { _ = upload(author, elsewhere, filler(1)) }
    for settlement in [saattut, elsewhere] {
      expect_too_many_drafts(author, settlement, filler(1), "100")
    }

    expect approve(pia, hill).status() == 200
    _ = upload(author, saattut, filler(1))
    expect_too_many_drafts(author, saattut, filler(1), "100")
  })
}

test "of three uploads that arrive together, only the one that there's room for is saved"
    with scenarios {
  set_time_limit(5m)
  in_saattut((_, tom) => {
    for _ in 0..99 { _ = upload(tom, elsewhere, filler(1)) }
    path = "{saattut}/sheets"
    replies = simulate(only: [], () => tasks.map_index(3, _ => tom.post(path, hill_sheet())))
    expect replies.count(reply => reply.status() == 201) == 1
    expect replies.count(reply => is_conflict(reply, "too_many_drafts")) == 2
    expect tom.get(path).int_at("sheets.size") == 1
  })
}

test "a draft can be removed by its author or a planner, and an approved sheet by nobody"
    with scenarios {
  in_saattut((pia, tom) => {
    tina = hire("tina", :technician)
    draft = upload(tom, saattut, hill_sheet())
    expect tina.delete(draft).status() == 403
    expect pia.delete(draft.replace(saattut, elsewhere)).status() == 404
    expect pia.delete(draft).status() == 204
    expect pia.delete(draft).status() == 404

    sheet = upload(tom, saattut, hill_sheet())
    for action in ["approve", "cancel"] {
      expect pia.post("{sheet}/{action}", "").status() == 200
      for member in [tom, pia] { expect is_conflict(member.delete(sheet), "already_approved") }
      expect tina.delete(sheet).status() == 403
    }
  })
}

test "of an approval and a removal that arrive together, only one goes ahead" with scenarios {
  in_saattut((pia, tom) => {
    sheet = upload(tom, saattut, hill_sheet())
    statuses = simulate(only: [], () => tasks.map_index(2, i => {
      if i == 0 { approve(pia, sheet).status() } else { tom.delete(sheet).status() }
    }))

    expect statuses == if tom.get(sheet).status() == 200 { [200, 409] } else { [404, 204] }
  })
}
