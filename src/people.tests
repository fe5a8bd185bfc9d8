import test_tabs { open_tab }
import server/scenarios { TestClient, anonymous, checkpoint }
import ./account { join_by_form, mailed_code, signed_in }
import ./main { play }
import ./people
import ./reset
import ./roles { Role }

// Returns someone whom the first organizer has invited, and their account's id.
pub fn invited(name: Str, role: Role = :neighbor) -> (TestClient, Text) {
  (organizer, since) = (signed_in("olga"), checkpoint())
  organizer.send(Server.people.invite(name, "{name}@example.com"))
  anonymous().send(Server.reset.set_password(mailed_code(name, since), "a-password"))
  id = id_of(organizer, name)
  organizer.send(Server.people.set_role(id, role))
  (signed_in(name), id)
}

pub fn id_of(staff: TestClient, name: Str) -> Text {
  everyone = staff.send(Server.people.list())
  copy (everyone.first_where(it => it.email == "{name}@example.com") else panic("not listed")).id
}

test "an organizer invites someone, promotes them, demotes them and disables them"
    with scenarios, test_tabs {
  play(() => {
    (tab, since) = (signed_in("olga").open_tab("/people"), checkpoint())
    tab.type("Their name", "ann")
    tab.type("Their email", "ann@example.com")
    tab.click("Invite")
    anonymous().send(Server.reset.set_password(mailed_code("ann", since), "a-password"))

    tab.click("Change ann@example.com")
    tab.click("Make an organizer")
    tab.click("Make organizer")
    ann = signed_in("ann")
    expect ann.send(Server.people.list()).size == 2

    tab.click("Change ann@example.com")
    tab.click("Make a neighbor")
    expect ann.send(Server.people.list()) fails e and e.kind is :forbidden

    tab.click("Change ann@example.com")
    tab.click("Disable")
    expect ann.send(Server.people.list()) fails e and e.kind is :signed_out
  })
}

test "withdrawing an invitation ends its link, and frees its address" with scenarios, test_tabs {
  set_time_limit(120s)
  play(() => {
    (olga, since) = (signed_in("olga"), checkpoint())
    olga.send(Server.people.invite("Cy", "cy@example.com"))
    (office, code) = (olga.open_tab("/people"), mailed_code("cy", since))
    expect office.is_visible("Cy")
    for button in ["Change cy@example.com", "Withdraw the invitation"] { office.click(button) }
    expect not office.is_visible("Cy") and not office.is_visible("cy@example.com")
    expect anonymous().send(Server.reset.set_password(code, "a-password")) fails e
      and e.kind is :invalid

    tab = open_tab("/", browser: "cy's")
    join_by_form(tab, "cy")
    expect tab.is_visible("Our streets") and signed_in("cy").send(Server.account.my_name()) == "cy"
  })
}

test "a neighbor can't invite anyone, give a role or disable an account" with scenarios {
  play(() => {
    ((ann, ann_id), (_, bo_id)) = (invited("ann"), invited("bo"))
    expect ann.send(Server.people.invite("cy", "cy@example.com")) fails e and e.kind is :forbidden
    expect ann.send(Server.people.set_role(ann_id, :organizer)) fails e and e.kind is :forbidden
    expect ann.send(Server.people.set_disabled(bo_id, true)) fails e and e.kind is :forbidden
  })
}

test "an organizer can disable another, even the first, but not themselves" with scenarios {
  play(() => {
    ((ann, ann_id), first) = (invited("ann", :organizer), signed_in("olga"))
    ann.send(Server.people.set_disabled(id_of(ann, "olga"), true))
    expect first.send(Server.people.list()) fails e and e.kind is :signed_out
    expect ann.send(Server.people.set_disabled(ann_id, true)) fails e and e.kind is :forbidden
  })
}
