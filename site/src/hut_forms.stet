// The dialogs in which a warden adds a hut or edits one.
import editing { Draft }
import ../../src/huts { ListedHut }
import ../../src/model/hut { Details }
import ./forms { Buttons, CombinationField, FormDialog }
import ./layout { Field }

pub view NewHutDialog(on.close) {
  var draft = Draft<Details>.blank()

  <FormDialog title="Add a hut" on.close={on.close()}>
    <form
      edits={edit @draft}
      key={1}
      on.submit={
        _ = await Server.huts.add(form)
        on.close()
      }
    >
      <HutFields details={edit @draft}/>
      <CombinationField label="Combination on its padlock now"/>
      <Buttons submit="Add hut" on.cancel={on.close()}/>
    </form>
  </FormDialog>
}

pub view EditHutDialog(hut: ListedHut, on.close) {
  var draft = Draft.of(hut.details)

  <FormDialog title="Edit this hut" on.close={on.close()}>
    <form
      edits={edit @draft}
      key={hut.id}
      on.submit={
        await Server.huts.update(hut.id, form)
        on.close()
      }
    >
      <HutFields details={edit @draft}/>
      <Buttons submit="Save" on.cancel={on.close()}/>
    </form>
  </FormDialog>
}

view HutFields(edit details: Draft<Details>) {
  <Field label="Name" value={edit @details.name} required/>
  <div class="field-pair">
    <Field label="Range or park" value={edit @details.area} required/>
    <Field label="Bunks" inputmode="numeric" value={edit @details.bunks} required/>
  </div>
  <div>
    <label>"Getting there" <textarea value={edit @details.directions}></textarea></label>
  </div>
}
