// An invitation's link, and what stops it.
import server/scenarios { Checkpoint, TestClient, anonymous, checkpoint, kill, start, wait }
import ./account { mailed_code, signed_in }
import ./main { play }
import ./people { invited }
import ./reset
import ./roles { Role }
import ./scenes { Cast, id_of, march, open_shop }
import ./chairs

with scenarios

// Returns the code in their link.
fn invite(owner: TestClient, name: Str, role: Role = :barber) -> Text {
  since = checkpoint()
  owner.send(Server.people.invite(name, "{name}@example.com", role))
  mailed_code(name, since)
}

fn lets_in(code: Str) -> Bool {
  anonymous().send(Server.reset.set_password(code, "a-password")) catch e {
    expect e.code == "bad-link"
    return false
  }

  true
}

fn codes_mailed(name: Str, since: Checkpoint) -> List<Text> {
  wait(20s)
  since.outgoing_calls("MAIL {name}@example.com").map(mail => account.code_in(mail))
}

fn ask_for_a_link(name: Str) {
  wait(11m)  // A link is mailed at most once in ten minutes.
  anonymous().send(Server.reset.send_link("{name}@example.com"))
}

fn listed(owner: TestClient, name: Str) -> people.Person {
  owner.send(Server.people.list()).first_where(it => it.name == name) else panic("not listed")
}

test "disabling an owner stops every invitation, whoever sent it, until it's sent again" {
  play(() => {
    (owner, since) = (open_shop().owner, checkpoint())
    dis_code = invite(owner, "Di")
    scenes.assign(owner, owner.send(Server.chairs.add("Back")), listed(owner, "Di").id, march(1))
    (pat, pat_id) = invited("Pat", :owner)
    codes = [dis_code, invite(pat, "Sam", :owner), invite(pat, "Flo")]

    owner.send(Server.people.set_disabled(pat_id, true))
    expect not codes.any(lets_in)
    kill()
    start([])
    expect not codes.any(lets_in)
    owner.send(Server.people.set_disabled(pat_id, false))
    expect not codes.any(lets_in)
    ask_for_a_link("Sam")
    expect not codes_mailed("Sam", since).any(lets_in)

    for name in ["Di", "Flo", "Sam"] { expect listed(owner, name).is_invited }
    expect owner.send(Server.chairs.list())[2].this_week?.name == "Di"
    new_code = invite(owner, "Di")
    expect not codes.any(lets_in)
    expect lets_in(new_code) and id_of(signed_in("Di")) == listed(owner, "Di").id
  })
}

test "making an owner a barber stops invitations, but only if they had joined" {
  play(() => {
    Cast { owner, bo, .. } = open_shop()
    (pat, pat_id) = invited("Pat", :owner)
    sams_code = invite(pat, "Sam", :owner)
    owner.send(Server.people.set_role(pat_id, :barber))
    expect not lets_in(sams_code)

    codes = [invite(owner, "Di"), invite(owner, "Flo", :owner)]
    owner.send(Server.people.set_role(listed(owner, "Flo").id, :barber))
    owner.send(Server.people.set_disabled(id_of(bo), true))
    expect codes.all(lets_in)
    owner.send(Server.people.set_role(pat_id, :owner))
    expect not lets_in(sams_code)
  })
}
