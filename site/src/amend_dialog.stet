// Where a leader changes their trip's days and party.
import editing { Draft }
import ../../src/amendments { Versions }
import ../../src/trips { ShownTrip }
import ./forms { Buttons, FormDialog }
import ./layout { Field }
import ./party_field { PartyField }

pub view AmendDialog(trip: ShownTrip, versions: Versions, on.close) {
  live members = Server.trips.companions()
  var draft = Draft.of(versions.latest)

  <FormDialog title="Change days or party" on.close={on.close()}>
    <form
      edits={edit @draft}
      key={trip.id}
      on.submit={
        await Server.amendments.change(trip.id, form)
        on.close()
      }
    >
      if trip.stage is not :waiting {
        <p>
          "The trip stands as it is until a warden approves the change."
          if versions.proposal is not none { " This replaces the one that you proposed." }
          if trip.stage is :under_way {
            " It has begun, so its first day stays, and nobody can come off its party."
          }
        </p>
      }
      <div class="field-pair">
        <Field label="Walking in" type="date" value={edit @draft.first_day} required/>
        <Field label="Walking out" type="date" value={edit @draft.last_day} required/>
      </div>
      <PartyField
        members={@members else []}
        others={versions.companions}
        chosen_ids={@draft.companion_ids.value() else []}
        on.change={@draft.companion_ids.set(value)}
      />
      <Buttons
        submit={if trip.stage is :waiting { "Save" } else { "Send proposal" }}
        on.cancel={on.close()}
      />
    </form>
  </FormDialog>
}
