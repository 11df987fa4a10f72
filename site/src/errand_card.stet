// What a party sees of the lock change that they've been given.
import ../../src/changes { Errand }
import ./report_dialog { ReportDialog }

pub view ErrandCard(errand: Errand) {
  match errand.outcome {
    :set => <p class="alert success">"The new code is on the lock. Thanks for changing it."</p>
    :not_set => <p class="alert">
      "Your lock change is off. Don't set the new code that you were given."
    </p>
    :unconfirmed => <Instructions errand={errand} key={errand.number}/>
  }
}

view Instructions(errand: Errand) {
  var is_reporting = false

  <section class="card stack marked">
    <h2>"Your party is changing the lock"</h2>
    <ol class="steps">
      <li>"Open the padlock with the old code."</li>
      <li>"Set it to the new code, and try that before you lock the door."</li>
      <li>"When you're back, say here whether you managed it."</li>
    </ol>
    <div class="screen-only">
      <button class.primary={errand.has_set_out} on.click={@is_reporting = true}>
        if errand.has_set_out { "Say how it went" } else { "Hand it back" }
      </button>
    </div>
  </section>
  if @is_reporting {
    <ReportDialog errand={errand} on.close={@is_reporting = false}/>
  }
}
