import calls { Edit }
import tasks
import test_tabs { open_tab }
import server/scenarios { TestClient, anonymous, checkpoint, start }
import ./account { mailed_code, signed_in }
import ./main { play }
import ./people
import ./reset
import ./roles { Role }

// Returns someone whom the owner has invited, and their account's id.
pub fn invited(name: Str, role: Role = :barber) -> (TestClient, Text) {
  (owner, since) = (signed_in("owner"), checkpoint())
  owner.send(Server.people.invite(name, "{name}@example.com", role))
  anonymous().send(Server.reset.set_password(mailed_code(name, since), "a-password"))
  (signed_in(name), id_of(owner, name))
}

fn id_of(staff: TestClient, name: Str) -> Text {
  everyone = staff.send(Server.people.list())
  copy (everyone.first_where(it => it.email == "{name}@example.com") else panic("not listed")).id
}

test "the owner invites a partner, makes them a barber, and disables them"
    with scenarios, test_tabs {
  play(() => {
    (office, since) = (signed_in("owner").open_tab("/people"), checkpoint())
    office.type("Their name", "Ann")
    office.type("Their email", "ann@example.com")
    office.type("Their role", "Owner")
    office.click("Invite")
    anonymous().send(Server.reset.set_password(mailed_code("ann", since), "a-password"))

    ann = signed_in("ann")
    expect ann.send(Server.people.list()).size == 2
    office.click("Manage Ann")
    office.click("Make barber")
    expect ann.send(Server.people.list()) fails e and e.kind is :forbidden
    office.click("Manage Ann")
    office.click("Disable")
    expect ann.send(Server.people.list()) fails e and e.kind is :signed_out
  })
}

test "a barber can't invite, promote or disable anyone" with scenarios {
  play(() => {
    ((ann, ann_id), (_, bo_id)) = (invited("ann"), invited("bo"))
    inviting = Server.people.invite("cy", "cy@example.com", :barber)
    expect ann.send(inviting) fails e and e.kind is :forbidden
    expect ann.send(Server.people.set_role(ann_id, :owner)) fails e and e.kind is :forbidden
    expect ann.send(Server.people.set_disabled(bo_id, true)) fails e and e.kind is :forbidden
  })
}

test "an owner can disable another, even the first, but not themselves" with scenarios {
  play(() => {
    ((ann, ann_id), first) = (invited("ann", :owner), signed_in("owner"))
    ann.send(Server.people.set_disabled(id_of(ann, "owner"), true))
    expect first.send(Server.people.list()) fails e and e.kind is :signed_out
    expect ann.send(Server.people.set_disabled(ann_id, true)) fails e and e.kind is :forbidden
  })
}

const name_is_taken = "Someone else already has that name."

fn names(owner: TestClient) -> List<Text> { owner.send(Server.people.list()).map(it => it.name) }

test "nobody is renamed or invited to a name that someone else has" with scenarios {
  play(() => {
    (owner, (ann, ann_id), (bo, _)) = (signed_in("owner"), invited("Ann"), invited("Bo"))
    expect bo.send(Server.account.rename(Edit.of("Bo", "ann"))) fails e
      and e.message == name_is_taken
    inviting = Server.people.invite("Ann", "new@example.com", :barber)
    expect owner.send(inviting) fails e and e.message == name_is_taken
    expect ann.send(Server.account.rename(Edit.of("Ann", "ANN"))) == "ANN"
    for _ in 0..2 {
      owner.send(Server.people.invite("Di", "di@example.com", :barber))
    }

    owner.send(Server.people.set_disabled(ann_id, true))
    expect owner.send(inviting) fails e and e.message == name_is_taken
    expect names(owner).sorted() == ["ANN", "Bo", "Di", "Owner"]
  })
}

test "of two barbers who ask for one name at once, just one gets it" with scenarios {
  play(() => {
    (old_names, owner) = (["Ann", "Bo"], signed_in("owner"))
    racers = old_names.map(name => invited(name).0)
    simulate(only: [], () => {
      replies = tasks.map_index(2, i => {
        racers[i].post_call(Server.account.rename(Edit.of(old_names[i], "Sam")))
      })

      expect replies.count(reply => reply.status() == 200) == 1
      expect names(owner).count(name => name == "Sam") == 1
    })
  })
}

test "each owner that the server's settings add gets a name of their own" with scenarios {
  play(() => {
    for name in ["second", "third"] { start(["ADMIN_EMAIL={name}@example.com"]) }
    expect names(signed_in("third")).sorted() == ["Owner", "Owner 2", "Owner 3"]
  })
}
