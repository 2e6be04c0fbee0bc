// The toolroom's list of accounts. For anyone else the query is refused, and they get the error
// page.
import avatar { Avatar }
import widgets/toasts
import ../../src/account
import ../../src/people { Person }
import ../../src/roles { Role }
import ./layout { Field, Shell }
import ./words

view PeopleScreen() at "/people" in Shell {
  live everyone = await Server.people.list()
  live me = await Server.account.me()

  <title>"People · Sharpenings Left"</title>
  <header>
    <hgroup>
      <h1>"People"</h1>
      <p>"Operators take cutters and hand them in. Only the toolroom records thickness."</p>
    </hgroup>
  </header>
  <div class="columns people">
    <section class="wide">
      <h2>"Everyone"</h2>
      <ul class="list">
        for person in @everyone { <PersonRow person={person} is_lead={@me.is_lead}/> }
      </ul>
    </section>
    <section>
      <h2>"Invite someone"</h2>
      <InvitationForm is_lead={@me.is_lead}/>
    </section>
  </div>
}

view InvitationForm(is_lead: Bool) {
  <form
    class="card short-form"
    on.submit={
      await Server.people.invite(form)
      toasts.show("They'll get a link by email.", kind: :success)
      form.reset()
    }
  >
    <Field label="Their name" name="name" required autocomplete="off"/>
    <Field label="Their email" name="email" type="email" required autocomplete="off"/>
    <label>
      "Their role"
      <select name="role">
        for role in Role.all.filter(it => is_lead or it is :operator) key role {
          <option value={role}>{words.role(role)}</option>
        }
      </select>
    </label>
    if is_lead {
      <p class="muted">"A lead can demote or disable any other lead, including you."</p>
    }
    <button class="primary">"Invite"</button>
  </form>
}

view PersonRow(person: Person, is_lead: Bool) {
  <li tabindex="-1">
    <Avatar name={person.name}/>
    <div>
      "{person.name} "
      if person.is_invited { <span class="badge warning">"Invited"</span> }
      if person.is_disabled { <span class="badge danger">"Disabled"</span> }
      <small>"{words.role(person.role)} · {person.email}"</small>
    </div>
    if person.may_change {
      for role in Role.all.filter(it => is_lead and it != person.role) key role {
        <button
          class="small"
          aria-label="Make {person.email} {role.name}"
          on.click={await Server.people.set_role(person.id, role)}
        >
          "Make {role.name}"
        </button>
      }
      verb = if person.is_disabled { "Enable" } else { "Disable" }
      <button
        class="small"
        aria-label="{verb} {person.email}"
        on.click={await Server.people.set_disabled(person.id, not person.is_disabled)}
      >
        {verb}
      </button>
      if person.is_invited {
        <button
          class="small"
          aria-label="Delete {person.email}"
          on.click={await Server.people.withdraw(person.id)}
        >
          "Delete"
        </button>
      }
    }
  </li>
}
