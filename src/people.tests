import test_tabs { css }
import server/scenarios { TestClient, anonymous, becomes_true, checkpoint, wait }
import ./main { play }
import ./reset
import ./roles { Role }
import ./scenes { disable, id_of, invite_as, invited, joined, mailed_code, race, signed_in }

test "the quilter invites a partner, demotes them, and disables them" with scenarios, test_tabs {
  play(() => {
    (office, since) = (signed_in("quilter").open_tab("/account"), checkpoint())
    office.click("People")
    office.type("Their name", "ann")
    office.type("Their email", "ann@example.com")
    office.type("Their role", "quilter")
    office.click("Invite")
    anonymous().send(Server.reset.set_password(mailed_code("ann", since), "a-password"))

    ann = signed_in("ann")
    expect ann.send(Server.people.list(Query {})).total == 2
    office.click("Make ann@example.com a customer")
    office.click("Change their role")
    expect ann.send(Server.people.list(Query {})) fails e and e.kind is :forbidden
    office.click("Disable ann@example.com")
    expect ann.send(Server.people.list(Query {})) fails e and e.kind is :signed_out
  })
}

test "a customer can't invite anyone, give a role or disable an account" with scenarios {
  play(() => {
    ((ann, ann_id), (_, bo_id)) = (invited("ann"), invited("bo"))
    inviting = Server.people.invite("cy", "cy@example.com", :customer)
    expect ann.send(inviting) fails e and e.kind is :forbidden
    expect ann.send(Server.people.set_role(ann_id, :quilter)) fails e and e.kind is :forbidden
    expect ann.send(Server.people.set_disabled(bo_id, true)) fails e and e.kind is :forbidden
  })
}

test "a quilter can disable another, even the first, but not themselves" with scenarios {
  play(() => {
    ((ann, ann_id), first) = (invited("ann", :quilter), signed_in("quilter"))
    ann.send(Server.people.set_disabled(id_of(ann, "quilter"), true))
    expect first.send(Server.people.list(Query {})) fails e and e.kind is :signed_out
    expect ann.send(Server.people.set_disabled(ann_id, true)) fails e and e.kind is :forbidden
  })
}

// ## When a quilter leaves

fn sets_password(code: Str) -> Bool {
  anonymous().post_call(Server.reset.set_password(code, "a-password")).status() == 200
}

fn names_listed(staff: TestClient) -> List<Text> {
  staff.send(Server.people.list(Query {})).rows.map(it => copy it.name)
}

test "a partner who is disabled or demoted can't get back in by an invitation" with scenarios {
  is_demoted = each(false, true)
  play(() => {
    (quilter, (pat, pat_id)) = (signed_in("quilter"), invited("pat", :quilter))
    (for_sam, for_tia) = (invite_as(pat, "sam", :quilter), invite_as(pat, "tia", :customer))
    if is_demoted {
      quilter.send(Server.people.set_role(pat_id, :customer))
    } else {
      disable(quilter, "pat")
    }

    expect not sets_password(for_sam)
    expect names_listed(quilter) == ["pat", "The quilter", "tia"]
    expect sets_password(for_tia)

    // Disabling a customer ends no invitation.
    again = invite_as(quilter, "sam", :quilter)
    disable(quilter, "tia")
    expect sets_password(again) and signed_in("sam").send(Server.account.me()).role is :quilter
  })
}

test "the page says that the invitations end, and she sends one again" with scenarios, test_tabs {
  is_demoted = each(false, true)
  play(() => {
    _ = invite_as(invited("pat", :quilter).0, "sam", :quilter)
    tab = signed_in("quilter").open_tab("/people")
    expect tab.has_text(css("main"), "ends every unused invitation to be a quilter")
    if is_demoted {
      tab.click("Make pat@example.com a customer")
      expect tab.has_text(css("dialog"), "ends every unused invitation to be a quilter")
      tab.click("Change their role")
    } else {
      tab.click("Disable pat@example.com")
      expect tab.has_text(css("body"), "Any unused invitations to be a quilter have ended.")
    }

    expect tab.texts(css("tbody td:first-child")) == ["pat", "The quilter"]
    since = checkpoint()
    tab.type("Their name", "sam")
    tab.type("Their email", "sam@example.com")
    tab.type("Their role", "quilter")
    tab.click("Invite")
    expect sets_password(mailed_code("sam", since))
  })
}

type Act = invite(Role) | give(Role) | disable | enable | use_link

// What she should find under People, with the code of a link that still works.
data Known { role: Role, is_invited: Bool = false, is_disabled: Bool = false, code: Text? = none }

const others: [Str] = ["pat", "ann", "sam", "tia"]

type Other = Int where 0 <= it <= 3

test "only an invitation sent since a quilter last left can make another, and the rest stand" (
  steps: [(Other, Act); 5],
) with scenarios {
  set_time_limit(3m)
  play(() => {
    (quilter, (pat, _), _) = (signed_in("quilter"), invited("pat", :quilter), invited("ann"))
    var people: List<Known?> = [
      Known { role: :quilter },
      Known { role: :customer },
      Known { role: :quilter, is_invited: true, code: invite_as(pat, "sam", :quilter) },
      Known { role: :customer, is_invited: true, code: invite_as(pat, "tia", :customer) },
    ]

    var ended = List<Text>()
    for (who, act) in steps {
      name = others[who]
      if act is :invite(role) {
        if people[who] is some(it) and (it.is_disabled or not it.is_invited) { continue }
        people[who] = Known { role, is_invited: true, code: invite_as(quilter, name, role) }
      }

      var known = people[who] else continue
      is_leaving = known.role is :quilter and act is :disable | :give(:customer)
      match act {
        :invite(_) => {}
        :give(role) => {
          quilter.send(Server.people.set_role(id_of(quilter, name), role))
          known.role = role
        }
        :disable | :enable => {
          known.is_disabled = act is :disable
          disable(quilter, name, is_disabled: known.is_disabled)
          if known.is_disabled { known.code = none }
        }
        :use_link => if known.code.take() is some(code) {
          expect sets_password(code)
          known.is_invited = false
        }
      }

      people[who] = known
      for edit it in people {
        if is_leaving and it?.is_invited == true and it?.role == some(:quilter) {
          if it.take()?.code is some(code) { ended.push(code) }
        }
      }

      rows = quilter.send(Server.people.list(Query {})).rows
      for i, other in others {
        row = rows.first_where(it => it.name == other)
        expect row.map(it => (it.role, it.is_invited, it.is_disabled))
          == people[i].map(it => (it.role, it.is_invited, it.is_disabled))
      }
    }

    expect not ended.any(code => sets_password(code))
    expect people.filter_map(it => copy it?.code).all(code => sets_password(code))
  })
}

test "an invitation that a partner sends as she's removed is refused or ended" with scenarios {
  is_demoted = each(false, true)
  play(() => {
    (quilter, (pat, pat_id)) = (signed_in("quilter"), invited("pat", :quilter))
    removing = if is_demoted {
      Server.people.set_role(pat_id, :customer)
    } else {
      Server.people.set_disabled(pat_id, true)
    }

    inviting = Server.people.invite("sam", "sam@example.com", :quilter)
    statuses = race([pat.new_call(inviting), quilter.new_call(removing)])
    expect statuses[1] == 200 and names_listed(quilter) == ["pat", "The quilter"]
  })
}

// ## The list

test "the quilter pages, sorts and searches through everyone" with scenarios, test_tabs {
  play(() => {
    for i in 1..=26 { _ = joined("junk{i}") }
    tab = signed_in("quilter").open_tab("/people")
    names = css("tbody td:first-child")
    expect tab.is_visible("1–25 of 27")
    expect tab.texts(names) == List.filled_by(25, i => "junk{i + 1}")
    tab.click("Next page")
    expect tab.texts(names) == ["junk26", "The quilter"]
    tab.click("Disable junk26@example.com")
    expect tab.is_visible("Enable junk26@example.com") and tab.is_visible("26–27 of 27")

    for (sort, second) in [("-name", "junk26"), ("-email", "junk26"), ("-role", "junk1")] {
      tab.visit("/people?sort={sort}")
      expect tab.texts(names)[..2] == ["The quilter", second]
    }

    tab.type("Search", "customer 26@")
    expect becomes_true(2s, () => tab.texts(names) == ["junk26"])
  })
}
