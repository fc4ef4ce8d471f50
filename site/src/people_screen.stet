// The owner's list of accounts. For anyone else the query is refused, and they get the error page.
import avatar { Avatar }
import icons { Icon }
import locale
import widgets/menus { Menu, MenuItem }
import widgets/toasts
import ../../src/people { Person }
import ../../src/roles { Role }
import ./form_parts { Field }
import ./layout { Shell }

view PeopleScreen() at "/people" in Shell {
  live everyone = await Server.people.list()

  <title>"People"</title>
  <header><h1>"People"</h1></header>
  <StoppedNotice everyone={@everyone}/>
  <div class="columns">
    <section class="wide">
      <h2>"In the shop"</h2>
      <ul class="list">
        for person in @everyone { <PersonRow person={person}/> }
      </ul>
    </section>
    <section>
      <h2>"Invite someone"</h2>
      <InviteForm/>
    </section>
  </div>
}

// Someone who is disabled can't be invited, so they aren't named until they're enabled.
view StoppedNotice(everyone: List<Person>) {
  live names = in_order(everyone.filter(it => it.is_stopped and not it.is_disabled))

  if @names.is_empty() { return }

  <div class="alert warning" role="alert">
    <Icon name={icons.triangle_alert}/>
    <p>
      "An owner was disabled or made a barber, so earlier invitations no longer work. "
      <strong>"Invite {locale.list(@names)} again."</strong>
    </p>
  </div>
}

fn in_order(listed: [Person]) -> List<Text> {
  var names = listed.map(it => copy it.name)
  locale.sort_by(edit names, name => name)
  names
}

view InviteForm() {
  <form
    class="card"
    on.submit={
      await Server.people.invite(form)
      form.reset()
      toasts.show("Their invitation is on its way.", kind: :success)
    }
  >
    <Field label="Their name" name="name" required autocomplete="off"/>
    <Field label="Their email" name="email" type="email" required autocomplete="off"/>
    <label>
      "Their role"
      <select name="role">
        <option value={Role.barber}>"Barber"</option>
        <option value={Role.owner}>"Owner"</option>
      </select>
    </label>
    <small class="muted">
      "Invite a visiting guest as a barber, and give them no chair. An owner sees everyone's takings, and can demote or disable you."
    </small>
    <button class="primary">"Invite"</button>
  </form>
}

view PersonRow(person: Person) {
  <li tabindex="-1">
    <Avatar name={person.name}/>
    <div>
      {person.name} <small>{person.email}</small>
      if person.is_stopped { <span class="badge warning">"Link stopped"</span> }
    </div>
    if person.role is :owner { <span class="badge primary">"Owner"</span> }
    if person.is_invited { <span class="badge">"Invited"</span> }
    if person.is_disabled { <span class="badge danger">"Disabled"</span> }
    if person.may_change { <PersonMenu person={person}/> }
  </li>
}

view PersonMenu(person: Person) {
  live other_role = if person.role is :owner { Role.barber } else { Role.owner }

  <Menu class="ghost icon" aria-label="Manage {person.name}">
    view label() { <Icon name={icons.ellipsis}/> }
    <MenuItem on.click={await Server.people.set_role(person.id, @other_role)}>
      "Make {@other_role.name}"
    </MenuItem>
    <MenuItem on.click={await Server.people.set_disabled(person.id, not person.is_disabled)}>
      if person.is_disabled { "Enable" } else { "Disable" }
    </MenuItem>
    if person.is_invited {
      <MenuItem on.click={await Server.people.withdraw(person.id)}>"Withdraw invitation"</MenuItem>
    }
  </Menu>
}
