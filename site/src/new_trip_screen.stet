// The form that asks for a trip.
import router
import ../../src/huts
import ../../src/trips
import ./forms { Buttons }
import ./layout { Field, Shell }
import ./party_field { PartyField }

// `hut` is the id of the hut to start with.
view NewTripScreen(hut: Text = "") at "/new-trip" in Shell {
  live all_huts = await Server.huts.list()
  live members = await Server.trips.companions()
  live today = await Server.trips.club_date()
  var companion_ids: List<Text> = []

  <title>"Request a trip"</title>
  <header>
    <hgroup>
      <h1>"Request a trip"</h1>
      <p>"Once the warden approves it, everyone in your party can reveal the hut's code."</p>
    </hgroup>
  </header>

  // allow(unchecked-edit): this only adds a trip, and the hut is just a suggestion.
  <form
    class="card short-form"
    on.submit={
      id = await Server.trips.request(form)
      router.push("/trips/{id}")
    }
  >
    <div>
      <label>
        "Hut"
        <select name="hut_id" value={hut} required>
          <option value="">"Choose a hut"</option>
          for choice in @all_huts if not choice.is_closed {
            <option value={choice.id}>{choice.details.name}</option>
          }
        </select>
      </label>
    </div>
    <div class="field-pair">
      <Field label="Walking in" name="first_day" type="date" min="{@today}" required/>
      <Field label="Walking out" name="last_day" type="date" min="{@today}" required/>
    </div>
    <PartyField
      name="companion_ids"
      members={@members}
      chosen_ids={@companion_ids}
      on.change={@companion_ids = value}
    />
    <div><label>"Note for the warden" <textarea name="note"></textarea></label></div>
    <Buttons submit="Send request" on.cancel={router.push("/")}/>
  </form>
}
