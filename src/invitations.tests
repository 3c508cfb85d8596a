// What becomes of the waiting invitations when an admin is disabled or given a lower role.
import tasks
import test_tabs { css, open_tab }
import server/scenarios { TestClient, checkpoint, kill, start, wait }
import ./main { play }
import ./people { Person }
import ./roles { Role }
import ./helpers/accounts {
  follow_link, id_of, invite, invited, join_by_form, mailed_code, signed_in,
}

with scenarios, test_tabs

fn listed_people(staff: TestClient) -> List<Text> {
  staff.send(Server.people.list())
    .map(it => "{it.name} {it.role.name}" + if it.is_invited { " invited" } else { "" })
    .sorted()
}

test "disabling or demoting an admin ends every invitation as staff or admin, for good" {
  set_time_limit(2m)
  lower_role: Role? = each(none, some(Role.staff), some(Role.customer))
  play(() => {
    (sam, (eve, eve_id)) = (signed_in("admin"), invited("eve", :admin))
    (eve2, flo) = (invite(eve, "eve2", :admin), invite(eve, "flo", :customer))
    gus = invite(sam, "gus", :staff)
    withdrawn = sam.send(match lower_role {
      some(role) => Server.people.set_role(eve_id, role)
      none => Server.people.set_disabled(eve_id, true)
    })

    expect withdrawn.map(it => it.name) == ["eve2", "gus"]
    expect not follow_link(eve2) and not follow_link(gus)
    kill()
    start([])
    _ = sam.send(Server.people.set_disabled(eve_id, false))
    _ = sam.send(Server.people.set_role(eve_id, :admin))
    expect not follow_link(eve2) and not follow_link(gus)
    expect listed_people(sam) == ["Admin admin", "eve admin", "flo customer invited"]

    gus_again = invite(sam, "gus", :staff)
    expect follow_link(flo) and not follow_link(gus) and follow_link(gus_again)
    expect listed_people(sam) == ["Admin admin", "eve admin", "flo customer", "gus staff"]
  })
}

test "invitations stay when it's a customer, staff or an invited admin who is removed" {
  play(() => {
    (sam, (_, ann_id), (_, bo_id)) = (signed_in("admin"), invited("ann"), invited("bo", :staff))
    (gus, _) = (invite(sam, "gus", :staff), invite(sam, "hal", :admin))
    for id in [ann_id, bo_id] { _ = sam.send(Server.people.set_disabled(id, true)) }
    _ = sam.send(Server.people.set_role(id_of(sam, "hal"), :staff))
    sam.send(Server.people.withdraw(id_of(sam, "hal")))
    expect follow_link(gus)
    expect listed_people(sam) == ["Admin admin", "ann customer", "bo staff", "gus staff"]
  })
}

test "an invitation that an admin sends as they're removed is either refused or withdrawn" {
  set_time_limit(2m)
  play(() => {
    (sam, (eve, eve_id)) = (signed_in("admin"), invited("eve", :admin))
    requests = [
      sam.new_call(
        each(Server.people.set_disabled(eve_id, true), Server.people.set_role(eve_id, :staff))
      ),
      eve.new_call(Server.people.invite("eve2", "eve2@example.com", :admin)),
    ]

    simulate(only: [], () => {
      expect tasks.map_index(2, i => requests[i].send().status())[0] == 200
      expect sam.send(Server.people.list()).map(it => it.name) == ["Admin", "eve"]
    })
  })
}

test "People says which invitations were withdrawn, until that's dismissed" {
  set_time_limit(2m)
  play(() => {
    (sam, (eve, _)) = (signed_in("admin"), invited("eve", :admin))
    _ = (invite(eve, "eve2", :admin), invite(eve, "flo", :customer), invite(sam, "gus", :staff))
    office = sam.open_tab("/people")

    // With this search, Eve's row leaves the table as she's demoted.
    office.type(css("input[type=search]"), "admin")
    office.click("Change eve@example.com")
    choice: Text = each("Disable", "Make staff", "Make customer")
    office.click(choice)
    if choice == "Disable" { office.click("Disable them") }
    expect office.is_visible(
      "Some invitations were withdrawn. They're listed at the top of People."
    )
    wait(1m)
    office.type(css("input[type=search]"), "")
    expect office.texts(css(".withdrawn li"))
      == ["eve2 (eve2@example.com), as admin", "gus (gus@example.com), as staff"]
    expect office.texts(css("tbody td:first-child")) == ["Admin", "eve", "flo"]

    office.click("Dismiss")
    expect office.count(css(".withdrawn")) == 0
  })
}

test "staff withdraw a customer's invitation, and she can then join by herself" {
  play(() => {
    (sam, _) = invited("sam", :staff)
    (link, office) = (invite(sam, "flo", :customer), sam.open_tab("/people"))
    expect office.texts(css("tbody td:first-child")) == ["Admin", "flo", "sam"]
    office.click("Change flo@example.com")
    office.click("Withdraw the invitation")
    expect office.texts(css("tbody td:first-child")) == ["Admin", "sam"] and not follow_link(link)

    join_by_form(open_tab("/", browser: "flo's"), "flo")
    expect listed_people(sam) == ["Admin admin", "flo customer", "sam staff"]
  })
}

// ## Whatever is done to accounts

type Someone = eve | gus | hal | ivy

// Each of these is tried by Sam or by Eve, who both begin as admins.
type Act = invite(Role) | join | set_role(Role) | set_disabled(Bool) | withdraw

data Step { is_by_eve: Bool, who: Someone, act: Act }

type Steps = List<Step> where it.size <= 6

// Eve has joined as an admin, and an invitation is waiting for each role.
const opening: List<Step> = [
  Step { is_by_eve: true, who: :gus, act: :invite(:admin) },
  Step { is_by_eve: false, who: :hal, act: :invite(:staff) },
  Step { is_by_eve: true, who: :ivy, act: :invite(:customer) },
]

// This goes by what People showed before and after, and not by which call was made.
fn has_lost_an_admin(before: [Person], after: [Person]) -> Bool {
  before.filter(was => was.role is :admin and not was.is_invited).any(was => {
    not after.any(now => {
      now.id == was.id and now.role is :admin and (was.is_disabled or not now.is_disabled)
    })
  })
}

// Chance alone would seldom pick on Eve, so Sam always does something to her in the middle.
test "just when an admin is lost, the invitations to a role go, and their links never work" (
  earlier: Steps,
  later: Steps,
) {
  set_time_limit(5m)
  to_eve = each(Act.set_disabled(true), Act.set_role(:staff), Act.set_role(:admin))
  steps = opening + earlier + [Step { is_by_eve: false, who: :eve, act: to_eve }] + later
  play(() => {
    (sam, (eve, _)) = (signed_in("admin"), invited("eve", :admin))
    var links = Map<Text, Text>(), dead_links = List<Text>()
    for Step { is_by_eve, who, act } in steps {
      (before, since) = (sam.send(Server.people.list()), checkpoint())
      id = before.first_where(it => it.name == who.name)?.id else "nobody"
      actor = if is_by_eve { eve } else { sam }
      match act {
        :invite(role) => {
          reply = actor.post_call(Server.people.invite(who.name, "{who.name}@example.com", role))
          if reply.status() == 200 { links[who.name] = mailed_code(who.name, since) }
        }
        :join => if follow_link(links.get(who.name) else continue) { links.swap_remove(who.name) }
        :set_role(role) => _ = actor.post_call(Server.people.set_role(id, role))
        :set_disabled(is_disabled) =>
          _ = actor.post_call(Server.people.set_disabled(id, is_disabled))
        :withdraw => _ = actor.post_call(Server.people.withdraw(id))
      }

      after = sam.send(Server.people.list())
      gone = before.filter(was => not after.any(now => now.id == was.id))
      if has_lost_an_admin(before, after) {
        expect gone == before.filter(it => it.is_invited and it.role is not :customer)
        for person in gone { dead_links.push(links[person.name]) }
      } else {
        expect gone.all(it => act is :withdraw and it.id == id)
      }

      expect dead_links.all(link => not follow_link(link))
    }
  })
}
