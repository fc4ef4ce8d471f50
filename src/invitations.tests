// An invitation's link, and what stops it.
import random
import tasks
import test_tabs { css, open_tab }
import server/scenarios {
  Checkpoint, TestClient, anonymous, checkpoint, kill, set_peer, start, wait,
}
import ./main { play }
import ./people
import ./reset
import ./roles { Role }
import ./scenes { Cast, id_of, invite, joined, listed, mailed_code, march, open_shop, signed_in }
import ./chairs

with scenarios

fn lets_in(code: Str) -> Bool {
  anonymous().send(Server.reset.set_password(code, "a-password")) catch e {
    expect e.code == "bad-link"
    return false
  }

  true
}

fn codes_mailed(name: Str, since: Checkpoint) -> List<Text> {
  wait(20s)
  since.outgoing_calls("MAIL {name}@example.com").map(mail => scenes.code_in(mail))
}

fn ask_for_a_link(name: Str) {
  wait(11m)  // A link is mailed at most once in ten minutes.
  anonymous().send(Server.reset.send_link("{name}@example.com"))
}

test "disabling an owner stops every invitation, whoever sent it, until it's sent again" {
  play(() => {
    (owner, since) = (open_shop().owner, checkpoint())
    di = invite(owner, "Di")
    scenes.assign(owner, owner.send(Server.chairs.add("Back")), di.id, march(1))
    (pat, pat_id) = joined("Pat", :owner)
    codes = [di.code, invite(pat, "Sam", :owner).code, invite(pat, "Flo").code]

    owner.send(Server.people.set_disabled(pat_id, true))
    expect not codes.any(lets_in)
    kill()
    start([])
    expect not codes.any(lets_in)
    owner.send(Server.people.set_disabled(pat_id, false))
    expect not codes.any(lets_in)
    ask_for_a_link("Sam")
    expect not codes_mailed("Sam", since).any(lets_in)

    for name in ["Di", "Flo", "Sam"] { expect listed(owner, name).is_invited }
    expect owner.send(Server.chairs.list())[2].this_week?.name == "Di"
    new_code = invite(owner, "Di").code
    expect not codes.any(lets_in)
    expect lets_in(new_code) and id_of(signed_in("Di")) == listed(owner, "Di").id
  })
}

test "making an owner a barber stops invitations, but only if they had joined" {
  play(() => {
    Cast { owner, bo, .. } = open_shop()
    (pat, pat_id) = joined("Pat", :owner)
    sams_code = invite(pat, "Sam", :owner).code
    owner.send(Server.people.set_role(pat_id, :barber))
    expect not lets_in(sams_code)

    codes = [invite(owner, "Di").code, invite(owner, "Flo", :owner).code]
    owner.send(Server.people.set_role(listed(owner, "Flo").id, :barber))
    owner.send(Server.people.set_disabled(id_of(bo), true))
    expect codes.all(lets_in)
    owner.send(Server.people.set_role(pat_id, :owner))
    expect not lets_in(sams_code)
  })
}

test "an invitation is stopped even if its mail hasn't gone yet" {
  play(() => {
    (owner, (pat, pat_id), since) = (signed_in("owner"), joined("Pat", :owner), checkpoint())
    set_peer("smtp", :down)
    pat.send(Server.people.invite("Sam", "Sam@example.com", :owner))
    wait(5s)
    owner.send(Server.people.set_disabled(pat_id, true))
    set_peer("smtp", :ok)
    expect not lets_in(mailed_code("Sam", since))
  })
}

test "someone who accepts just as an owner is disabled has either joined or been stopped" {
  play(() => {
    (owner, (pat, pat_id)) = (signed_in("owner"), joined("Pat", :owner))
    accepting = Server.reset.set_password(invite(pat, "Sam", :owner).code, "a-password")
    simulate(only: [], () => {
      replies = tasks.map_index(2, i => match i {
        0 => anonymous().post_call(accepting)
        else => owner.post_call(Server.people.set_disabled(pat_id, true))
      })

      sam = listed(owner, "Sam")
      expect replies.map(it => it.status()) == [if sam.is_stopped { 403 } else { 200 }, 200]
      expect sam.is_invited == sam.is_stopped
    })
  })
}

test "People says whom to invite again, until each has been" with test_tabs {
  play(() => {
    (owner, (pat, _)) = (signed_in("owner"), joined("Pat", :owner))
    sams_code = invite(pat, "Sam", :owner).code
    for name in ["Di", "Flo", "Gus"] { _ = invite(owner, name) }
    owner.send(Server.people.set_disabled(listed(owner, "Gus").id, true))
    office = owner.open_tab("/people")
    expect office.count(css(".alert")) == 0
    office.click("Manage Pat")
    office.click(each("Disable", "Make barber"))
    expect office.texts(css(".alert strong")) == ["Invite Di, Flo, and Sam again."]
    expect office.count(css(".badge", text: "Invited")) == 4
    expect office.count(css(".badge", text: "Link stopped")) == 4

    office.type("Their name", "Di")
    office.type("Their email", "Di@example.com")
    office.click("Invite")
    for (name, choice) in [("Flo", "Withdraw invitation"), ("Gus", "Enable")] {
      office.click("Manage {name}")
      office.click(choice)
    }

    expect office.texts(css(".alert strong")) == ["Invite Gus and Sam again."]

    sams = open_tab("/reset#{sams_code}", browser: "Sam's")
    sams.type("Password", "a-password")
    sams.click("Set password")
    expect sams.is_visible("This invitation has been stopped. Ask the owner to invite you again.")
  })
}

// ## Any order of changes to the accounts

const names: List<Text> = ["Pat", "Sam", "Flo"]
const seed_count = 12
const step_count = 60

// A plain model of one address. An invitation has `lapsed` once its own person has been disabled.
type Standing = stranger | invited | lapsed | stopped | joined

data Account { standing: Standing = :stranger, role: Role = :barber, is_disabled: Bool = false }

type Step = invite(Role) | accept | set_role(Role) | set_disabled(Bool) | withdraw | restart

fn Account.steps(self) -> List<Step> {
  invitations: List<Step> = [:invite(:barber), :invite(:owner), :invite(:owner)]
  if @standing is :stranger { return invitations + [Step.accept] }

  var steps: List<Step> = [
    :set_role(:barber), :set_role(:owner), :set_disabled(true), :set_disabled(false),
    :set_disabled(false), :restart,
  ]
  if @standing is not :joined { steps += [Step.accept, :accept, :accept, :withdraw] }
  if @standing is not :joined and not @is_disabled { steps += invitations }
  steps
}

fn apply(edit accounts: List<Account>, who: Int, step: Step) {
  was = copy accounts[who]
  match step {
    :invite(role) => accounts[who] = Account { standing: :invited, role }
    :accept => if was.standing is :invited { accounts[who].standing = :joined }
    :set_role(role) => accounts[who].role = role
    :set_disabled(is_disabled) => {
      accounts[who].is_disabled = is_disabled
      if is_disabled and was.standing is :invited { accounts[who].standing = :lapsed }
    }
    :withdraw => accounts[who] = Account {}
    :restart => {}
  }

  has_lost_power =
    step is :set_role(:barber) or (step is :set_disabled(true) and not was.is_disabled)
  if was.standing is :joined and was.role is :owner and has_lost_power {
    for edit account in accounts {
      if account.standing is :invited | :lapsed { account.standing = :stopped }
    }
  }
}

fn is_stopped(owner: TestClient, name: Str) -> Bool {
  owner.send(Server.people.list()).any(it => it.name == name and it.is_stopped)
}

// Each step comes with whose account it's about, and the accounts as they were before it.
fn draw_steps(seed: Int) -> List<(Int, Step, List<Account>)> {
  var rng = random.new(seed), accounts = List.filled(names.size, Account {})
  var drawn = List<(Int, Step, List<Account>)>()
  for _ in 0..step_count {
    who = rng.below(names.size)
    choices = accounts[who].steps()
    step = choices[rng.below(choices.size)]
    drawn.push((who, step, copy accounts))
    apply(edit accounts, who, step)
  }

  drawn
}

test "someone can join just if no owner has been disabled or made a barber since they were invited" {
  set_time_limit(5m)
  drawn = draw_steps(each(0..seed_count))
  play(() => {
    (first, since) = (signed_in("owner"), checkpoint())
    for (who, step, accounts) in drawn {
      expect names.map(it => is_stopped(first, it)) == accounts.map(it => it.standing is :stopped)
      name = names[who]
      match step {
        :invite(role) => {
          other = accounts.find_where(
            it => it == Account { standing: :joined, role: :owner, is_disabled: false }
          )
          earlier = codes_mailed(name, since)
          _ = invite(if other is some(i) { signed_in(names[i]) } else { copy first }, name, role)
          expect not earlier.any(lets_in)
        }
        :accept => {
          // They try each link that they've ever had, and then ask for another.
          var is_in = codes_mailed(name, since).any(lets_in)
          if not is_in {
            ask_for_a_link(name)
            is_in = codes_mailed(name, since).any(lets_in)
          }

          expect is_in == (accounts[who].standing is :invited)
        }
        :set_role(role) => first.send(Server.people.set_role(listed(first, name).id, role))
        :set_disabled(is_disabled) =>
          first.send(Server.people.set_disabled(listed(first, name).id, is_disabled))
        :withdraw => first.send(Server.people.withdraw(listed(first, name).id))
        :restart => {
          kill()
          start([])
        }
      }
    }
  })
}

// Otherwise the test above could stop trying a stopped link, and still pass.
test "those steps try many links that have been stopped, and many that haven't" {
  drawn = List.filled_by(seed_count, seed => seed).flat_map(draw_steps)
  tries = drawn.filter(it => it.1 is :accept).map(((who, _, accounts)) => copy accounts[who])
  expect tries.count(it => it.standing is :stopped and not it.is_disabled) >= 10
  expect tries.count(it => it.standing is :invited) >= 10
}
