// What becomes of the waiting invitations when an admin is disabled or given a lower role.
import server/scenarios { TestClient, anonymous, checkpoint, kill, start }
import ./account { mailed_code, signed_in }
import ./main { play }
import ./people { id_of, invited }
import ./reset
import ./roles { Role }

with scenarios

// Returns the code in the link that they're mailed.
fn invite(staff: TestClient, name: Str, role: Role) -> Text {
  since = checkpoint()
  staff.send(Server.people.invite(name, "{name}@example.com", role))
  mailed_code(name, since)
}

// Returns whether the link worked.
fn follow_link(code: Str) -> Bool {
  status = anonymous().post_call(Server.reset.set_password(code, "a-password")).status()
  expect status is 200 | 403
  status == 200
}

fn listed_people(staff: TestClient) -> List<Text> {
  staff.send(Server.people.list())
    .map(it => "{it.name} {it.role.name}" + if it.is_invited { " invited" } else { "" })
    .sorted()
}

test "disabling or demoting an admin ends every invitation as staff or admin, for good" {
  set_time_limit(2m)
  lower_role: Role? = each(none, some(Role.staff), some(Role.customer))
  play(() => {
    (sam, (eve, eve_id)) = (signed_in("admin"), invited("eve", :admin))
    (eve2, flo) = (invite(eve, "eve2", :admin), invite(eve, "flo", :customer))
    gus = invite(sam, "gus", :staff)
    sam.send(match lower_role {
      some(role) => Server.people.set_role(eve_id, role)
      none => Server.people.set_disabled(eve_id, true)
    })

    expect not follow_link(eve2) and not follow_link(gus)
    kill()
    start([])
    sam.send(Server.people.set_disabled(eve_id, false))
    sam.send(Server.people.set_role(eve_id, :admin))
    expect not follow_link(eve2) and not follow_link(gus)
    expect listed_people(sam) == ["Admin admin", "eve admin", "flo customer invited"]

    gus_again = invite(sam, "gus", :staff)
    expect follow_link(flo) and not follow_link(gus) and follow_link(gus_again)
    expect listed_people(sam) == ["Admin admin", "eve admin", "flo customer", "gus staff"]
  })
}

test "invitations stay when it's a customer, staff or an invited admin who is removed" {
  play(() => {
    (sam, (_, ann_id), (_, bo_id)) = (signed_in("admin"), invited("ann"), invited("bo", :staff))
    (gus, _) = (invite(sam, "gus", :staff), invite(sam, "hal", :admin))
    for id in [ann_id, bo_id] { sam.send(Server.people.set_disabled(id, true)) }
    sam.send(Server.people.set_role(id_of(sam, "hal"), :staff))
    sam.send(Server.people.withdraw(id_of(sam, "hal")))
    expect follow_link(gus)
    expect listed_people(sam) == ["Admin admin", "ann customer", "bo staff", "gus staff"]
  })
}
