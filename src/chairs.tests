import server/scenarios
import ./account { signed_in }
import ./main { play }

with scenarios

test "two chairs can't have the same name" {
  play(() => {
    owner = signed_in("owner")
    _ = owner.send(Server.chairs.add("Window"))
    expect owner.send(Server.chairs.add(" window")) fails e
      and e.message == "There's already a chair with that name."
  })
}
