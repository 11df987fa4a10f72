// What a party sees of the lock change that they've been given.
import ../../src/changes { Errand }
import ./report_dialog { ReportDialog }

// `is_back` is whether their trip is over or off.
pub view ErrandCard(errand: Errand, is_back: Bool) {
  match errand.outcome {
    :set | :not_set if errand.is_contradicted => <p class="alert">
      "A warden has corrected the register since your lock change. Leave the lock on the code that opens it."
    </p>
    :set => <p class="alert success">"Your party changed the lock. Thank you."</p>
    :not_set => <p class="alert">
      "Your lock change is off. Don't set the new code that you were given."
    </p>
    :passed_on => <p class="alert">
      "Your lock change has gone to another party. Don't set the new code on this trip."
    </p>
    :unconfirmed => <Instructions errand={errand} is_back={is_back} key={errand.number}/>
  }
}

view Instructions(errand: Errand, is_back: Bool) {
  var is_reporting = false

  <section class="card stack marked">
    if is_back {
      <h2>"Did your party change the lock?"</h2>
      <p>"Until one of you says, every party has to carry both codes."</p>
    } else {
      <h2>"Your party is changing the lock"</h2>
      <ol class="steps">
        <li>"Open the padlock with the old code."</li>
        <li>"Set it to the new code, and try that before you lock the door."</li>
        <li>"When you're back, say here whether you managed it."</li>
      </ol>
    }
    <div class="screen-only">
      <button class.primary={errand.has_set_out} on.click={@is_reporting = true}>
        if errand.has_set_out { "Say how it went" } else { "Hand it back" }
      </button>
    </div>
  </section>
  if @is_reporting {
    <ReportDialog errand={errand} on.close={@is_reporting = false}/>
  }
}
