// The owner's list of chairs, and the dialogs that change one.
import calls
import editing { Draft }
import icons { Icon }
import time { Date }
import widgets/dialog { Dialog }
import widgets/menus { Menu, MenuItem }
import ../../src/chairs { ChairPlan }
import ../../src/people { Person }
import ./form_parts { DialogButtons, Field }
import ./setup_forms { StartField }

pub view ChairList(plans: List<ChairPlan>, everyone: List<Person>, today: Date) {
  if plans.is_empty() {
    <p class="empty">"Add each chair in the shop, and then give it to a barber."</p>
  }
  <ul class="list">
    for chair in plans {
      <ChairRow chair={chair} everyone={everyone} today={today}/>
    }
  </ul>
  <form
    class="row"
    on.submit={
      _ = await Server.chairs.add(form)
      form.reset()
    }
  >
    <div>
      <input name="name" aria-label="New chair" placeholder="A name, such as Window" required/>
    </div>
    <button>"Add chair"</button>
  </form>
}

view ChairRow(chair: ChairPlan, everyone: List<Person>, today: Date) {
  live decision = calls.deciding_on(chair)
  var is_assigning = false
  var is_renaming = false

  <li tabindex="-1">
    <Icon name={icons.armchair}/>
    <div>{chair.name} <small class="regulars">{describe_regulars(chair)}</small></div>
    <button aria-label="Choose a barber for {chair.name}" on.click={@is_assigning = true}>
      "Choose barber"
    </button>
    <Menu class="ghost icon" aria-label="Manage {chair.name}">
      view label() { <Icon name={icons.ellipsis}/> }
      <MenuItem on.click={@is_renaming = true}>"Rename"</MenuItem>
      if chair.may_remove {
        <MenuItem on.click={await Server.chairs.remove(chair.id)}>"Remove"</MenuItem>
      }
    </Menu>
    if @is_renaming {
      <RenameDialog chair={chair} on.close={@is_renaming = false}/>
    }
    if @is_assigning {
      <Dialog aria-label="Choose a barber" on.close={@is_assigning = false}>
        <form
          on.submit={
            await Server.chairs.assign(@decision.seen, form)
            @is_assigning = false
          }
        >
          <h2>"Whose chair is {chair.name}?"</h2>
          <HandoverFields key={chair.week} chair={chair} everyone={everyone} today={today}/>
          <small class="muted">
            "If the chair changes hands, any days lent from then on are canceled."
          </small>
          <DialogButtons accept="Save" on.cancel={@is_assigning = false}/>
        </form>
      </Dialog>
    }
  </li>
}

fn describe_regulars(chair: ChairPlan) -> Text {
  now = chair.this_week?.name else "Empty"
  if chair.next_week == chair.this_week { return now }
  "{now}, then {chair.next_week?.name else "empty"} from next week"
}

// Asks who gets the chair and from when, and warns if its barber would lose this week.
view HandoverFields(chair: ChairPlan, everyone: List<Person>, today: Date) {
  live choices = everyone.filter(person => not person.is_disabled)
  live suggested_id = @choices.first_where(it => it.id == chair.next_week?.id)?.id else ""

  // Each is none until the owner has changed its field.
  var barber_id: Text? = none
  var week: Date? = none

  <BarberField choices={@choices} chosen={@suggested_id} on.choose={@barber_id = value}/>
  <StartField today={today} is_urgent={chair.this_week is none} on.choose={@week = value}/>
  if chair.this_week is some(barber)
      and @week == chair.week
      and (@barber_id else @suggested_id) != barber.id {
    <div class="alert warning" role="alert">
      <Icon name={icons.triangle_alert}/>
      <p>
        "{barber.name} won't be able to enter this week's takings in {chair.name}, even for days already worked."
      </p>
    </div>
  }
}

view BarberField(choices: List<Person>, chosen: Str, on.choose: Text) {
  <div>
    <label>
      "Regular barber"
      <select name="barber_id" value={chosen} on.change={on.choose(value)}>
        <option value="">"Nobody"</option>
        for person in choices { <option value={person.id}>{person.name}</option> }
      </select>
    </label>
  </div>
}

view RenameDialog(chair: ChairPlan, on.close) {
  var draft = Draft.of(chair.name)

  <Dialog aria-label="Rename a chair" on.close={on.close()}>
    <form
      edits={edit @draft}
      key={chair.id}
      on.submit={
        await Server.chairs.rename(chair.id, form)
        on.close()
      }
    >
      <Field label="Chair's name" value={edit @draft} required/>
      <DialogButtons accept="Save" on.cancel={on.close()}/>
    </form>
  </Dialog>
}
