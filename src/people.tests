import test_tabs { css, open_tab }
import server/scenarios { TestClient, anonymous, becomes_true, checkpoint, wait }
import ./helpers/clients { id_of, invited, member, secretary, signed_in }
import ./helpers/inbox { mailed_code }
import ./helpers/tabs { join_by_form }
import ./main { play }
import ./people
import ./reset

test "the secretary invites a greenkeeper, makes him a member, and disables him"
    with scenarios, test_tabs {
  play(() => {
    (office, since) = (secretary().open_tab("/"), checkpoint())
    office.click("Club")
    office.click("Invite someone")
    office.type("Their name", "al")
    office.type("Their email", "al@example.com")
    office.type("Their role", "Greenkeeper")
    office.click("Send invitation")
    anonymous().send(Server.reset.set_password(mailed_code("al", since), "a-password"))

    al = signed_in("al")
    expect al.send(Server.account.me()).actions == [:read, :run_ballots]
    wait(1s)
    office.click("Change al@example.com")
    office.click("Make member")
    expect al.send(Server.account.me()).actions == [:read, :vote]
    office.click("Change al@example.com")
    office.click("Disable")
    expect al.send(Server.account.me()) fails e and e.kind is :signed_out
  })
}

test "the roll is in order of role and name, and its headings have no sort numbers"
    with scenarios, test_tabs {
  play(() => {
    for name in ["cy", "ann", "bo"] { _ = member(name) }
    tab = secretary().open_tab("/club")
    expect tab.texts(css("th")) == ["Name", "Email", "Role", "Changes"]
    expect tab.texts(css("td:first-child")) == ["ann", "bo", "cy", "Club Secretary"]
  })
}

test "an applicant sees nothing until the secretary admits them" with scenarios, test_tabs {
  play(() => {
    tab = open_tab("/")
    join_by_form(tab, "ann")
    expect tab.is_visible("The secretary hasn't admitted you yet.")
    secretary().open_tab("/club").click("Admit ann@example.com")
    expect becomes_true(15s, () => tab.is_visible("No ballot has been posted yet"))
  })
}

test "only the secretary sees the roll, invites people or gives out roles" with scenarios {
  play(() => {
    ((ann, _), (_, bo_id)) =
      (invited("ann", each(:applicant, :member, :greenkeeper)), invited("bo"))
    inviting = Server.people.invite("cy", "cy@example.com", :member)
    expect ann.send(inviting) fails e and e.kind is :forbidden
    expect ann.send(Server.people.list()) fails e and e.kind is :forbidden
    expect ann.send(Server.people.set_role(bo_id, :applicant)) fails e and e.kind is :forbidden
    expect ann.send(Server.people.set_disabled(bo_id, true)) fails e and e.kind is :forbidden
  })
}

test "withdrawing an invitation ends its link" with scenarios {
  play(() => {
    (office, since) = (secretary(), checkpoint())
    office.send(Server.people.invite("ann", "ann@example.com", each(:member, :secretary)))
    code = mailed_code("ann", since)
    office.send(Server.people.withdraw(id_of(office, "ann")))
    expect anonymous().send(Server.reset.set_password(code, "a-password")) fails _
    expect office.send(Server.people.list()).map(it => it.email) == ["secretary@example.com"]
  })
}

// Otherwise the secretary could give the same address a second allowance.
test "a member who has accepted can't be removed or invited afresh" with scenarios {
  play(() => {
    ((ann, ann_id), office) = (invited("ann"), secretary())
    expect office.send(Server.people.withdraw(ann_id)) fails e and e.code == "in_use"
    expect office.send(Server.people.invite("amy", "Ann@example.com", :member)) fails e
      and e.code == "taken"
    expect ann.send(Server.account.me()).name == "ann"
  })
}

test "a secretary can disable another, even the first, but not themselves" with scenarios {
  play(() => {
    ((ann, ann_id), first) = (invited("ann", :secretary), secretary())
    ann.send(Server.people.set_disabled(id_of(ann, "secretary"), true))
    expect first.send(Server.people.list()) fails e and e.kind is :signed_out
    expect ann.send(Server.people.set_disabled(ann_id, true)) fails e and e.kind is :forbidden
  })
}
