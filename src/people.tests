import calls
import tasks
import test_tabs { css }
import server/scenarios { anonymous, becomes_true, checkpoint }
import ./main { play }
import ./my_bottles { BottleStatus }
import ./people
import ./reset
import ./roles { Role }
import ./shelf
import ./swaps
import ./helpers/accounts {
  id_of, invited, mailed_code, set_disabled_by_name, sign_in_by_form, signed_in,
}
import ./helpers/cast { Cast, rivals, traders }
import ./helpers/mail { from_now, mail_to }
import ./helpers/shown { askers_code, bottle_status, owners_code, statuses }
import ./helpers/steps { Ending, end_swap, listed, promise }

test "an admin invites someone as staff, demotes them, and disables them"
    with scenarios, test_tabs {
  play(() => {
    (office, since) = (signed_in("admin").open_tab("/catalog"), checkpoint())
    office.click("People")
    office.click("Invite someone")
    office.type("Their name", "ann")
    office.type("Their email", "ann@example.com")
    office.type("Their role", "staff")
    office.click("Invite")
    anonymous().send(Server.reset.set_password(mailed_code("ann", since), "a-password"))

    ann = signed_in("ann")
    expect ann.send(Server.people.list()).size == 2
    office.click("Change ann@example.com")
    office.click("Make customer")
    expect ann.send(Server.people.list()) fails e and e.kind is :forbidden
    office.click("Change ann@example.com")
    office.click("Disable")
    office.click("Disable them")
    expect office.texts(css("tbody tr:last-child td"))[..4]
      == ["ann", "ann@example.com", "customer", "Disabled"]
    expect ann.send(Server.people.list()) fails e and e.kind is :signed_out
  })
}

test "staff can't give a role, or change their equals or an admin" with scenarios {
  play(() => {
    ((ann, _), _) = (invited("ann", :staff), invited("bo", :staff))
    inviting = Server.people.invite("cy", "cy@example.com", :staff)
    expect ann.send(inviting) fails e and e.kind is :forbidden
    for person in ann.send(Server.people.list()) {
      expect ann.send(Server.people.set_disabled(person.id, true)) fails e and e.kind is :forbidden
    }
  })
}

test "staff can't demote someone by inviting them again" with scenarios {
  play(() => {
    (admin, (ann, _), role) =
      (signed_in("admin"), invited("ann", :staff), each(Role.staff, Role.admin))
    admin.send(Server.people.invite("bo", "bo@example.com", role))
    expect ann.send(Server.people.invite("bo", "bo@example.com", :customer)) fails e
      and e.kind is :forbidden
    expect admin.send(Server.people.list()).last()?.role == some(role)
  })
}

test "an admin can disable another, even the first, but not themselves" with scenarios {
  play(() => {
    ((ann, ann_id), first) = (invited("ann", :admin), signed_in("admin"))
    _ = ann.send(Server.people.set_disabled(id_of(ann, "admin"), true))
    expect first.send(Server.people.list()) fails e and e.kind is :signed_out
    expect ann.send(Server.people.set_disabled(ann_id, true)) fails e and e.kind is :forbidden
  })
}

test "a disabled customer's bottles and asks go, and nobody else's do" with scenarios {
  play(() => {
    (cast, staff) = (rivals(), signed_in("admin"))
    _ = listed(cast.bo, cast.n3)
    _ = staff.send(Server.people.set_disabled(id_of(staff, "bo"), true))
    expect cast.cy.send(Server.shelf.list()).map(it => it.id) == [cast.anns_3n]
    expect cast.ann.send(Server.my_bottles.list())[0].asks.map(it => it.id) == [cast.cys_ask]
  })
}

test "a disabled customer's open screen is hidden, and is theirs again once they can sign in"
    with scenarios, test_tabs {
  play(() => {
    Cast { sam, bo, .. } = traders()
    tab = bo.open_tab("/my-asks")
    expect tab.is_visible("Waiting for the owner's answer")
    set_disabled_by_name(sam, "bo", true)
    expect becomes_true(1m, () => tab.is_visible("Your session has ended."))
    expect tab.is_visible("Sign in") and not tab.is_visible("Waiting for the owner's answer")

    set_disabled_by_name(sam, "bo", false)
    sign_in_by_form(tab, "bo", "a-password")
    expect tab.address() == "/my-asks" and not tab.is_visible("Your session has ended.")
    expect tab.has_text(css("main"), "You aren't waiting for anything.")
  })
}

// ## Disabling someone whose swap is under way

test "however a disabled owner's swap ends, their bottle stays off the shelf" with scenarios {
  set_time_limit(2m)
  (ending, for_owner) = each(
    (Ending.called_off, BottleStatus.removed),
    (Ending.ended_by_staff, BottleStatus.removed),
    (Ending.turned_away, BottleStatus.turned_away),
    (Ending.collected, BottleStatus.collected),
    (Ending.never_collected, BottleStatus.to_take_back),
  )

  play(() => {
    (cast, staff) = (rivals(), signed_in("admin"))
    (code, since) = (promise(cast.ann, cast.bos_ask), from_now())
    set_disabled_by_name(staff, "ann", true)
    expect statuses(cast.bo) == [:promised] and askers_code(cast.bo) == code

    end_swap(ending, cast.bo, staff, code)
    expect cast.bo.send(Server.shelf.list()).is_empty()
    expect statuses(cast.bo) == [ending.for_asker] and statuses(cast.cy) == [:gone]
    expect mail_to("ann", since).is_empty()

    set_disabled_by_name(staff, "ann", false)
    expect bottle_status(signed_in("ann")) == for_owner
  })
}

test "a disabled asker's swap ends like any other, and they aren't mailed" with scenarios {
  set_time_limit(2m)
  (ending, for_owner) = each(
    (Ending.called_off, BottleStatus.on_shelf),
    (Ending.ended_by_staff, BottleStatus.on_shelf),
    (Ending.turned_away, BottleStatus.turned_away),
    (Ending.collected, BottleStatus.collected),
    (Ending.never_collected, BottleStatus.to_take_back),
  )

  play(() => {
    (cast, staff) = (rivals(), signed_in("admin"))
    (code, since) = (promise(cast.ann, cast.bos_ask), from_now())
    set_disabled_by_name(staff, "bo", true)
    expect bottle_status(cast.ann) is :promised and owners_code(cast.ann) == code

    end_swap(ending, cast.ann, staff, code)
    expect bottle_status(cast.ann) == for_owner
    expect statuses(cast.cy) == [if for_owner is :on_shelf { :waiting } else { :gone }]
    expect mail_to("bo", since).is_empty()

    set_disabled_by_name(staff, "bo", false)
    expect statuses(signed_in("bo")) == [ending.for_asker]
  })
}

test "if its owner is enabled again in time, a bottle goes back on the shelf" with scenarios {
  play(() => {
    (cast, staff) = (rivals(), signed_in("admin"))
    _ = promise(cast.ann, cast.bos_ask)
    for is_disabled in [true, false] { set_disabled_by_name(staff, "ann", is_disabled) }
    cast.bo.send(Server.swaps.call_off(cast.bos_ask))
    expect cast.bo.send(Server.shelf.list()).map(it => it.id) == [cast.anns_3n]
  })
}

test "an owner is disabled as they list a bottle and as their swap is called off" with scenarios {
  set_time_limit(2m)
  play(() => {
    (cast, staff) = (rivals(), signed_in("admin"))
    _ = promise(cast.ann, cast.bos_ask)
    requests = [
      staff.new_call(Server.people.set_disabled(id_of(staff, "ann"), true)),
      cast.bo.new_call(Server.swaps.call_off(cast.bos_ask)),
      cast.ann.new_call(Server.my_bottles.add(cast.n3, "", true)),
    ]

    simulate(only: [], () => {
      outcomes = tasks.map_index(3, i => requests[i].send().status())
      expect outcomes == [200, 200, 200] or outcomes == [200, 200, 401]
      expect cast.cy.send(Server.shelf.list()).is_empty()
    })
  })
}
