// The wardens' ranking, which says which lock to change next.
import ../../share/days
import ../../src/register { Standing }
import ./layout { Shell }

view RegisterScreen() at "/register" in Shell {
  live ranking = await Server.register.ranking()
  live most = @ranking.first()?.past_visitors else 0

  <title>"Register"</title>
  <header>
    <hgroup>
      <h1>"Who knows the codes"</h1>
      <p>"The huts are ranked by how many past visitors still know a working code."</p>
    </hgroup>
  </header>
  if @ranking.is_empty() {
    <div class="empty">
      <p>"The register has no huts yet."</p><a href="/huts">"Add the first"</a>
    </div>
  } else {
    <Totals ranking={@ranking}/>
    <ol class="ranking">
      for standing in @ranking key standing.hut.id { <RankedHut standing={standing} most={@most}/> }
    </ol>
  }
}

view Totals(ranking: [Standing]) {
  live changes = ranking.filter_map(it => it.change)

  <dl class="stats">
    <div><dt>"Unconfirmed changes"</dt><dd>{@changes.size}</dd></div>
    <div><dt>"Reports to chase"</dt><dd>{@changes.count(it => it.is_report_due)}</dd></div>
    <div><dt>"Parties with an old code"</dt><dd>{ranking.sum(out_of_date_count)}</dd></div>
  </dl>
}

fn out_of_date_count(standing: Standing) -> Int {
  standing.parties.count(party => party.readiness is :out_of_date)
}

// `most` is the highest count, whose bar is full.
view RankedHut(standing: Standing, most: Int) {
  live count = standing.past_visitors
  live out_of_date = out_of_date_count(standing)

  <li>
    <hgroup>
      <h2><a href="/register/{standing.hut.id}">{standing.hut.details.name}</a></h2>
      <p>"Code since {days.day(standing.code_since)}"</p>
    </hgroup>
    <div class="exposure">
      <p>
        <strong>{@count}</strong> if @count == 1 { " past visitor" } else { " past visitors" }
      </p>
      <div class="track"><div class="bar" style.width="{@count * 100 / max(most, 1)}%"></div></div>
    </div>
    <div class="next-step">
      <NextStep standing={standing}/>
      if @out_of_date > 0 {
        <span class="badge danger">
          "{@out_of_date.with_noun("party has", "parties have")} an old code"
        </span>
      }
    </div>
  </li>
}

view NextStep(standing: Standing) {
  if standing.change is some(change) {
    leader = change.carriers.names[0]
    if change.is_report_due {
      <span class="badge warning">"Report due from {leader}"</span>
    } else {
      <span class="badge primary">"{leader} is changing it"</span>
    }
  } else if standing.parties.first_where(it => it.can_take_change and it.lockout_refusal is none)
      is some(party) {
    <span>"Next party: {days.day(party.first_day)}"</span>
  } else {
    <span class="muted">"No party to take a change"</span>
  }
}
