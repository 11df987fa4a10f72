// The two ways in which a warden gives a hut a new combination.
import icons { Icon }
import ../../share/days
import ../../src/changes
import ../../src/register { Standing }
import ./forms { Buttons, CombinationField, FormDialog }
import ./layout { Field }
import ./suggestion

pub view HandOutDialog(standing: Standing, on.close) {
  var digits = ""

  <FormDialog title="Hand a change to a party" on.close={on.close()}>
    // allow(unchecked-edit): this only adds a change, and no field starts from a saved value.
    <form
      on.submit={
        await Server.changes.hand_out(form)
        on.close()
      }
    >
      <fieldset>
        <legend>"Who will set it?"</legend>
        for party in standing.parties if party.can_take_change {
          <label>
            <input
              type="radio"
              name="trip_id"
              value={party.trip_id}
              disabled={party.lockout_refusal is not none}
              required
            />
            "{party.names[0]}'s party, {days.span(party.first_day, party.last_day)}"
          </label>
          if party.lockout_refusal is some(reason) { <small class="under-choice">{reason}</small> }
        }
      </fieldset>
      <CombinationField label="New combination ({standing.dials} digits)" value={edit @digits}/>
      <div>
        <button
          type="button"
          class="small"
          on.click={@digits = suggestion.combination(standing.dials)}
        >
          <Icon name={icons.dices}/>
          "Pick one for me"
        </button>
      </div>
      <Buttons submit="Hand it over" on.cancel={on.close()}/>
    </form>
  </FormDialog>
}

pub view OwnChangeDialog(hut_id: Str, on.close) {
  <FormDialog title="Record your own change" on.close={on.close()}>
    <form
      on.submit={
        await Server.changes.record_own(hut_id, form)
        on.close()
      }
    >
      <p>"From now on, parties will get only this code, so check it carefully."</p>
      <CombinationField label="Combination that you set"/>
      <Field label="Day that you set it" name="day" type="date" required/>
      <Buttons submit="Record it" on.cancel={on.close()}/>
    </form>
  </FormDialog>
}
