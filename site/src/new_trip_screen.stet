// The form that asks for a trip.
import router
import text_search
import widgets/combobox { Option }
import ../../src/huts
import ../../src/trips { Companion }
import ./forms { Buttons }
import ./layout { Field, Shell }

// `hut` is the id of the hut to start with.
view NewTripScreen(hut: Text = "") at "/new-trip" in Shell {
  live all_huts = await Server.huts.list()
  live members = await Server.trips.companions()
  live today = await Server.trips.club_date()

  <title>"Request a trip"</title>
  <header>
    <hgroup>
      <h1>"Request a trip"</h1>
      <p>"Once the warden approves it, everyone in your party can reveal the hut's code."</p>
    </hgroup>
  </header>

  // allow(unchecked-edit): this only adds a trip, and the hut is just a suggestion.
  <form
    class="card short-form"
    on.submit={
      id = await Server.trips.request(form)
      router.push("/trips/{id}")
    }
  >
    <div>
      <label>
        "Hut"
        <select name="hut_id" value={hut} required>
          <option value="">"Choose a hut"</option>
          for choice in @all_huts if not choice.is_closed {
            <option value={choice.id}>{choice.details.name}</option>
          }
        </select>
      </label>
    </div>
    <div class="field-pair">
      <Field label="Walking in" name="first_day" type="date" min="{@today}" required/>
      <Field label="Walking out" name="last_day" type="date" min="{@today}" required/>
    </div>
    <PartyField members={@members}/>
    <div><label>"Note for the warden" <textarea name="note"></textarea></label></div>
    <Buttons submit="Send request" on.cancel={router.push("/")}/>
  </form>
}

view PartyField(members: [Companion]) {
  var chosen: List<Option> = []
  var typed = ""
  live matches = members.filter(it => text_search.contains(it.name, @typed))

  <div class="stack party-field">
    <label for="party">"Who's coming with you?"</label>
    <combobox.MultiSelect
      id="party"
      name="companion_ids"
      chosen={@chosen}
      options={@matches.map(it => Option { value: it.id, label: it.name })}
      on.search={@typed = value}
      on.change={@chosen = value}
    />
    <small class="muted">"Name everyone, since they'll all learn the code."</small>
  </div>
}
