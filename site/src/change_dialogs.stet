// Where a warden gives a hut a new combination, or passes a change to another party.
import calls { Seen }
import icons { Icon }
import ../../share/days
import ../../src/changes
import ../../src/register { OpenChange, Party, Standing }
import ./forms { Buttons, CombinationField, FormDialog }
import ./layout { Field }
import ./suggestion

pub view HandOutDialog(standing: Standing, on.close) {
  var digits = ""

  <FormDialog title="Hand a change to a party" on.close={on.close()}>
    // allow(unchecked-edit): this only adds a change, and no field starts from a saved value.
    <form
      on.submit={
        await Server.changes.hand_out(form)
        on.close()
      }
    >
      <PartyChoice parties={standing.parties}/>
      <CombinationField label="New combination ({standing.dials} digits)" value={edit @digits}/>
      <div>
        <button
          type="button"
          class="small"
          on.click={@digits = suggestion.combination(standing.dials)}
        >
          <Icon name={icons.dices}/>
          "Pick one for me"
        </button>
      </div>
      <Buttons submit="Hand it over" on.cancel={on.close()}/>
    </form>
  </FormDialog>
}

// `change` is as it stood when the warden opened this, and `parties` are as they stand now.
pub view PassOnDialog(change: OpenChange, parties: [Party], on.close) {
  live errand = change.errand
  live leader = change.carriers.names[0]
  live others = parties.filter(it => it.can_take_change and it.trip_id != @errand.trip_id)

  <FormDialog title="Pass the change to another party" on.close={on.close()}>
    if @errand.has_set_out or @others.is_empty() {
      <p>
        if @errand.has_set_out {
          "{@leader}'s party may have set out, so this change now needs a report, and can't be passed on."
        } else {
          "No other approved party is about to walk there, so this change can't be passed on."
        }
      </p>
      <footer><button on.click={on.close()}>"Close"</button></footer>
    } else {
      <form
        on.submit={
          // allow(unchecked-edit): no refresh alters `change`, and the dialog names its party.
          await Server.changes.pass_on(
            @errand.hut_id,
            @errand.number,
            Seen.of(change.revision),
            form,
          )
          on.close()
        }
      >
        <p>
          "The combination stays the same, so nobody has to look again. {@leader}'s party will be told not to set it."
        </p>
        <PartyChoice parties={@others}/>
        <Buttons submit="Pass it to them" on.cancel={on.close()}/>
      </form>
    }
  </FormDialog>
}

view PartyChoice(parties: [Party]) {
  <fieldset>
    <legend>"Who will set it?"</legend>
    for party in parties if party.can_take_change {
      <label>
        <input
          type="radio"
          name="trip_id"
          value={party.trip_id}
          disabled={party.lockout_refusal is not none}
          required
        />
        "{party.names[0]}'s party, {days.span(party.first_day, party.last_day)}"
      </label>
      if party.lockout_refusal is some(reason) { <small class="under-choice">{reason}</small> }
    }
  </fieldset>
}

pub view OwnChangeDialog(hut_id: Str, on.close) {
  <FormDialog title="Record your own change" on.close={on.close()}>
    <form
      on.submit={
        await Server.changes.record_own(hut_id, form)
        on.close()
      }
    >
      <p>"From now on, parties will get only this code, so check it carefully."</p>
      <CombinationField label="Combination that you set"/>
      <Field label="Day that you set it" name="day" type="date" required/>
      <Buttons submit="Record it" on.cancel={on.close()}/>
    </form>
  </FormDialog>
}
