// The staff's list of accounts. For anyone else the query is refused, and they get the error page.
import avatar { Avatar }
import widgets/dialog
import ../../src/account
import ../../src/people { Person }
import ../../src/roles { Role }
import ./layout { Field, Shell }

view PeopleScreen() at "/people" in Shell {
  live everyone = await Server.people.list()
  live is_admin = await Server.account.is_admin()

  <title>"People"</title>
  <h1>"People"</h1>
  <div class="columns">
    <section class="wide people">
      <h2>"Accounts"</h2>
      <ul class="list">
        for person in @everyone { <PersonRow person={person} is_admin={@is_admin}/> }
      </ul>
    </section>
    <section>
      <h2>"Invite someone"</h2>
      <form
        on.submit={
          await Server.people.invite(form)
          form.reset()
        }
      >
        <Field label="Their name" name="name" required autocomplete="off"/>
        <Field label="Their email" name="email" type="email" required autocomplete="off"/>
        <label>
          "Their role"
          <select name="role">
            for role in Role.all.filter(it => @is_admin or it is :customer) key role {
              <option value={role}>{role.name}</option>
            }
          </select>
        </label>
        if @is_admin {
          <p class="muted">"An admin can demote or disable any other admin, including you."</p>
        }
        <button class="primary">"Invite"</button>
      </form>
    </section>
  </div>
}

view PersonRow(person: Person, is_admin: Bool) {
  fn set_disabled(is_disabled: Bool) {
    detail = "They won't be able to sign in. Any statements that they've given will be withdrawn for good, and every use of those will have to come down."
    if not is_disabled
        or await dialog.confirm(
          "Disable {person.name}?",
          detail,
          accept: "Disable",
          is_destructive: true,
        ) {
      await Server.people.set_disabled(person.id, is_disabled)
    }
  }

  <li tabindex="-1">
    <Avatar name={person.name}/>
    <div>
      {person.name}
      <small>
        "{person.email} · {person.role.name}"
        if person.is_invited { ", invited" }
        if person.is_disabled { ", disabled" }
      </small>
    </div>
    if person.may_change {
      for role in Role.all.filter(it => is_admin and it != person.role) key role {
        <button
          class="ghost small"
          aria-label="Make {person.email} {role.name}"
          on.click={await Server.people.set_role(person.id, role)}
        >
          "Make {role.name}"
        </button>
      }
      verb = if person.is_disabled { "Enable" } else { "Disable" }
      <button
        class="ghost small"
        aria-label="{verb} {person.email}"
        on.click={await set_disabled(not person.is_disabled)}
      >
        {verb}
      </button>
      if person.is_invited {
        <button
          class="ghost small"
          aria-label="Delete {person.email}"
          on.click={await Server.people.withdraw(person.id)}
        >
          "Delete"
        </button>
      }
    }
  </li>
}
