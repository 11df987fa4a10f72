// The dialogs in which a warden invites someone, or corrects their name.
import editing { Draft }
import ../../src/people { Person }
import ../../src/roles { Role }
import ./forms { Buttons, FormDialog }
import ./layout { Field }

pub view InviteDialog(is_admin: Bool, on.close) {
  <FormDialog title="Invite someone to the club" on.close={on.close()}>
    <form
      on.submit={
        await Server.people.invite(form)
        on.close()
      }
    >
      <Field label="Their name" name="name" required autocomplete="off"/>
      <Field label="Their email" name="email" type="email" required autocomplete="off"/>
      <label>
        "Their role"
        <select name="role">
          for role in Role.all.filter(it => is_admin or it is :member) key role {
            <option value={role}>{role.name}</option>
          }
        </select>
      </label>
      if is_admin {
        <p class="muted">
          "Wardens and admins can see every hut's code. An admin can also demote or disable any other admin, including you."
        </p>
      }
      <Buttons submit="Invite" on.cancel={on.close()}/>
    </form>
  </FormDialog>
}

pub view RenameDialog(person: Person, on.close) {
  var draft = Draft.of(person.name)

  <FormDialog title="Rename {person.email}" on.close={on.close()}>
    <form
      edits={edit @draft}
      key={person.id}
      on.submit={
        await Server.people.rename(person.id, form)
        on.close()
      }
    >
      <Field label="Their name" value={edit @draft} required/>
      <Buttons submit="Save" on.cancel={on.close()}/>
    </form>
  </FormDialog>
}
