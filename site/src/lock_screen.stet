// One hut's page in the register, where a warden has its lock changed.
import icons { Icon }
import ../../share/days
import ../../src/codes
import ../../src/looks { Readiness }
import ../../src/people
import ../../src/records
import ../../src/register { Party, Standing }
import ./change_card { ChangeCard }
import ./correction_dialog { CorrectButton }
import ./layout { Shell }
import ./lock_records { History, KnowerTable }
import ./padlock { Padlocks }

view LockScreen(id: Text) at "/register/{id}" in Shell {
  live standing = await Server.register.one(id)
  live knowers = await Server.records.knowers(id)
  live events = await Server.records.history(id)
  live other_codes = await Server.records.other_codes(id)
  live everyone = await Server.people.list()
  live former_ids = @everyone.filter(it => it.is_disabled).map(it => copy it.id)
  live hut = @standing.hut.details
  live knowing = @standing.past_visitors.with_noun("past visitor knows", "past visitors know")

  <title>"{@hut.name}'s lock"</title>
  <header>
    <hgroup><h1>{@hut.name}</h1><p>"{@knowing} a working code."</p></hgroup>
  </header>
  <div class="columns level">
    <ChangeCard standing={@standing}/>
    <WardensCodes standing={@standing}/>
  </div>
  <section>
    <h2>"Parties on their way"</h2>
    if @standing.parties.is_empty() { <p class="muted">"No approved trips are coming up."</p> }
    <ul class="list parties">
      for party in @standing.parties { <PartyRow party={party}/> }
    </ul>
  </section>
  <div class="columns">
    <section class="wide">
      <hgroup>
        <h2>"Who knows a working code"</h2>
        <p>"Wardens, and parties that aren't back yet, are listed but not counted."</p>
      </hgroup>
      <KnowerTable knowers={@knowers} former_ids={@former_ids}/>
    </section>
    <section>
      <h2>"The lock's history"</h2>
      if not @other_codes.is_empty() {
        <div><CorrectButton standing={@standing} choices={@other_codes}/></div>
      }
      <History hut_id={id} events={@events}/>
    </section>
  </div>
}

// Wardens open this screen for other reasons too, so the digits aren't fetched until they ask.
view WardensCodes(standing: Standing) {
  var is_shown = false

  <section class="card stack code-card" aria-label="The hut's code">
    if @is_shown {
      <RevealedCodes hut_id={standing.hut.id}/>
      <button on.click={@is_shown = false}><Icon name={icons.eye_off}/>"Hide"</button>
    } else {
      <Padlocks shown={:hidden}/>
      <button
        on.click={
          await Server.codes.reveal_for_warden(standing.hut.id)
          @is_shown = true
        }
      >
        <Icon name={icons.eye}/>
        "Reveal the code"
      </button>
    }
  </section>
}

view RevealedCodes(hut_id: Str) {
  live shown = Server.codes.for_warden(hut_id)

  <Padlocks shown={@shown else :hidden}/>

  // In a page, Stet 56 finds `@shown == some(:out_of_date)` true of digits too, so this uses `is`.
  if @shown is some(:out_of_date) {
    <button on.click={await Server.codes.reveal_for_warden(hut_id)}>"Look again"</button>
  }
}

view PartyRow(party: Party) {
  <li>
    <div>
      <a href="/trips/{party.trip_id}">{party.names.join(", ")}</a>
      <small>{days.span(party.first_day, party.last_day)}</small>
    </div>
    <span
      class="badge"
      class.success={party.readiness is :ready}
      class.danger={party.readiness is :out_of_date}
    >
      {readiness_label(party.readiness)}
    </span>
  </li>
}

table readiness_label(readiness: Readiness) -> Str {
  :not_looked  => "Hasn't looked yet"
  :out_of_date => "Needs to look again"
  :ready       => "Up to date"
}
