import calls { Edit }
import test_tabs { css, open_tab }
import server/scenarios { TestClient, anonymous, checkpoint, kill, start, wait }
import ./account
import ./books
import ./chairs
import ./main { play }
import ./people
import ./reset
import ./scenes { Cast, closing_week, joined, mailed_code, march, signed_in }

test "the owner invites a partner, makes them a barber, and disables them"
    with scenarios, test_tabs {
  play(() => {
    (office, since) = (signed_in("owner").open_tab("/people"), checkpoint())
    office.type("Their name", "Ann")
    office.type("Their email", "ann@example.com")
    office.type("Their role", "Owner")
    office.click("Invite")
    anonymous().send(Server.reset.set_password(mailed_code("ann", since), "a-password"))

    ann = signed_in("ann")
    expect ann.send(Server.people.list()).size == 2
    office.click("Manage Ann")
    office.click("Make barber")
    expect ann.send(Server.people.list()) fails e and e.kind is :forbidden
    office.click("Manage Ann")
    office.click("Disable")
    expect ann.send(Server.people.list()) fails e and e.kind is :signed_out
  })
}

test "a barber can't invite, promote or disable anyone" with scenarios {
  play(() => {
    ((ann, ann_id), (_, bo_id)) = (joined("ann"), joined("bo"))
    inviting = Server.people.invite("cy", "cy@example.com", :barber)
    expect ann.send(inviting) fails e and e.kind is :forbidden
    expect ann.send(Server.people.set_role(ann_id, :owner)) fails e and e.kind is :forbidden
    expect ann.send(Server.people.set_disabled(bo_id, true)) fails e and e.kind is :forbidden
  })
}

test "an owner can disable another, even the first, but not themselves" with scenarios {
  play(() => {
    ((ann, ann_id), first) = (joined("ann", :owner), signed_in("owner"))
    ann.send(Server.people.set_disabled(scenes.id_of(first), true))
    expect first.send(Server.people.list()) fails e and e.kind is :signed_out
    expect ann.send(Server.people.set_disabled(ann_id, true)) fails e and e.kind is :forbidden
  })
}

// ## Withdrawing an invitation

// On March 8, the first week is closed. Di, who never accepted, had Back, and Cy took $100 there as
// her guest. Back is now empty. Returns Back's id and Di's too.
fn shop_that_di_never_joined() -> (Cast, Text, Text) {
  cast = scenes.open_shop()
  Cast { owner, cy, .. } = cast
  (di_id, back) = (scenes.invite(owner, "Di").id, owner.send(Server.chairs.add("Back")))
  scenes.assign(owner, back, di_id, march(1))
  wait(168h)
  owner.send(scenes.recording(scenes.id_of(cy), back, march(2)))
  scenes.took(cy, back, march(2), 100)
  owner.send(closing_week(owner))
  scenes.assign(owner, back, none, march(8))
  (cast, back, di_id)
}

// The first week as the owner's floor, bills and spreadsheet have it, and as Cy's week does.
fn first_week_as_shown(cast: Cast) -> List<Text> {
  office = cast.owner.open_tab("/floor?day=2027-03-01")
  var shown = office.texts(css("main"))
  office.visit("/bills")
  office.click("Download")
  shown += office.texts(css("main")) + [office.downloads()[0].text()]
  office.close()

  cys = cast.cy.open_tab("/week?day=2027-03-01")
  shown += cys.texts(css("main"))
  cys.close()
  shown
}

test "a past week goes on naming someone whose invitation is withdrawn" with scenarios, test_tabs {
  play(() => {
    (cast, back, di_id) = shop_that_di_never_joined()
    owner = cast.owner
    shown = first_week_as_shown(cast)
    expect shown[2].lines()[1..] == [
      "2027-03-01,Di,Back,,0.00,0.00,0.00,0.00,Yes",
      "2027-03-01,Cy,Back,Di,100.00,30.00,0.00,30.00,Yes",
    ]
    expect shown[3].contains("As Di's guest in Back")

    owner.send(Server.people.withdraw(di_id))
    expect owner.send(Server.people.list()).map(it => it.name) == ["Owner", "Ann", "Bo", "Cy"]
    expect scenes.assign(owner, back, di_id, march(8)) fails e
      and e.message == "That barber is no longer at the shop."
    expect first_week_as_shown(cast) == shown
    kill()
    start([])
    expect first_week_as_shown(cast) == shown

    since = checkpoint()
    owner.send(Server.people.invite("Di", "diane@example.com", :barber))
    anonymous().send(Server.reset.set_password(mailed_code("diane", since), "a-password"))
    diane = signed_in("diane")
    expect diane.send(Server.books.list(:ever)).is_empty()
    _ = diane.send(Server.account.rename(Edit.of("Di", "Diane")))
    owner.send(Server.people.invite("Dee", "Di@example.com", :barber))
    expect first_week_as_shown(cast) == shown
  })
}
