import test_tabs { css }
import server/scenarios { TestClient, anonymous, becomes_true, checkpoint }
import ./account { joined, mailed_code, signed_in }
import ./main { play }
import ./people
import ./reset
import ./roles { Role }

// Returns someone whom the quilter has invited, and their account's id.
pub fn invited(name: Str, role: Role = :customer) -> (TestClient, Text) {
  (quilter, since) = (signed_in("quilter"), checkpoint())
  quilter.send(Server.people.invite(name, "{name}@example.com", role))
  anonymous().send(Server.reset.set_password(mailed_code(name, since), "a-password"))
  (signed_in(name), id_of(quilter, name))
}

fn id_of(staff: TestClient, name: Str) -> Text {
  found = staff.send(Server.people.list(Query { search: "{name}@" })).rows
  copy (found.first_where(it => it.email == "{name}@example.com") else panic("not listed")).id
}

pub fn disable(quilter: TestClient, name: Str, is_disabled: Bool = true) {
  quilter.send(Server.people.set_disabled(id_of(quilter, name), is_disabled))
}

test "the quilter invites a partner, demotes them, and disables them" with scenarios, test_tabs {
  play(() => {
    (office, since) = (signed_in("quilter").open_tab("/account"), checkpoint())
    office.click("People")
    office.type("Their name", "ann")
    office.type("Their email", "ann@example.com")
    office.type("Their role", "quilter")
    office.click("Invite")
    anonymous().send(Server.reset.set_password(mailed_code("ann", since), "a-password"))

    ann = signed_in("ann")
    expect ann.send(Server.people.list(Query {})).total == 2
    office.click("Make ann@example.com a customer")
    office.click("Change their role")
    expect ann.send(Server.people.list(Query {})) fails e and e.kind is :forbidden
    office.click("Disable ann@example.com")
    expect ann.send(Server.people.list(Query {})) fails e and e.kind is :signed_out
  })
}

test "a customer can't invite anyone, give a role or disable an account" with scenarios {
  play(() => {
    ((ann, ann_id), (_, bo_id)) = (invited("ann"), invited("bo"))
    inviting = Server.people.invite("cy", "cy@example.com", :customer)
    expect ann.send(inviting) fails e and e.kind is :forbidden
    expect ann.send(Server.people.set_role(ann_id, :quilter)) fails e and e.kind is :forbidden
    expect ann.send(Server.people.set_disabled(bo_id, true)) fails e and e.kind is :forbidden
  })
}

test "a quilter can disable another, even the first, but not themselves" with scenarios {
  play(() => {
    ((ann, ann_id), first) = (invited("ann", :quilter), signed_in("quilter"))
    ann.send(Server.people.set_disabled(id_of(ann, "quilter"), true))
    expect first.send(Server.people.list(Query {})) fails e and e.kind is :signed_out
    expect ann.send(Server.people.set_disabled(ann_id, true)) fails e and e.kind is :forbidden
  })
}

// ## When a quilter leaves

// Returns the code in the link that they're mailed.
fn invite_as(staff: TestClient, name: Str, role: Role) -> Text {
  since = checkpoint()
  staff.send(Server.people.invite(name, "{name}@example.com", role))
  mailed_code(name, since)
}

fn sets_password(code: Str) -> Bool {
  anonymous().post_call(Server.reset.set_password(code, "a-password")).status() == 200
}

fn names_listed(staff: TestClient) -> List<Text> {
  staff.send(Server.people.list(Query {})).rows.map(it => copy it.name)
}

test "a partner who is disabled or demoted can't get back in by an invitation" with scenarios {
  is_demoted = each(false, true)
  play(() => {
    (quilter, (pat, pat_id)) = (signed_in("quilter"), invited("pat", :quilter))
    (for_sam, for_tia) = (invite_as(pat, "sam", :quilter), invite_as(pat, "tia", :customer))
    if is_demoted {
      quilter.send(Server.people.set_role(pat_id, :customer))
    } else {
      disable(quilter, "pat")
    }

    expect not sets_password(for_sam)
    expect names_listed(quilter) == ["pat", "The quilter", "tia"]
    expect sets_password(for_tia)

    // Disabling a customer ends no invitation.
    again = invite_as(quilter, "sam", :quilter)
    disable(quilter, "tia")
    expect sets_password(again) and signed_in("sam").send(Server.account.me()).role is :quilter
  })
}

// ## The list

test "the quilter pages, sorts and searches through everyone" with scenarios, test_tabs {
  play(() => {
    for i in 1..=26 { _ = joined("junk{i}") }
    tab = signed_in("quilter").open_tab("/people")
    names = css("tbody td:first-child")
    expect tab.is_visible("1–25 of 27")
    expect tab.texts(names) == List.filled_by(25, i => "junk{i + 1}")
    tab.click("Next page")
    expect tab.texts(names) == ["junk26", "The quilter"]
    tab.click("Disable junk26@example.com")
    expect tab.is_visible("Enable junk26@example.com") and tab.is_visible("26–27 of 27")

    for (sort, second) in [("-name", "junk26"), ("-email", "junk26"), ("-role", "junk1")] {
      tab.visit("/people?sort={sort}")
      expect tab.texts(names)[..2] == ["The quilter", second]
    }

    tab.type("Search", "customer 26@")
    expect becomes_true(2s, () => tab.texts(names) == ["junk26"])
  })
}
