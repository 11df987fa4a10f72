// Where a party reveals the hut's codes, and is told what to do with them.
import icons { Icon }
import ../../src/codes { Codes }
import ./padlock { Padlocks }

// `is_carrier` is whether this party is the one that's to set the new code.
pub view CodeCard(trip_id: Str, shown: Codes, is_carrier: Bool) {
  <section class="card stack code-card" aria-label="The hut's code">
    if shown is :out_of_date {
      <p class="alert warning">
        "The code that you saw may no longer work. Look again before you go."
      </p>
    }
    <Padlocks shown={shown}/>
    if shown is :hidden | :out_of_date {
      <button class="primary" on.click={await Server.codes.reveal_for_trip(trip_id)}>
        <Icon name={icons.eye}/>
        "Reveal the code"
      </button>
      <p class="muted">"The register will note that you know it."</p>
    } else {
      if shown is :both(_, _) and not is_carrier {
        <p>
          <strong>"Take both codes. "</strong>
          "Another party is changing the lock, so either may open it. Leave it on the one that works."
        </p>
      }
      <p class="muted">
        "There may be no signal at the hut. Check here just before you leave, and write it down."
      </p>
      <button class="screen-only" on.click={Window.print()}>
        <Icon name={icons.printer}/>"Print"
      </button>
    }
  </section>
}

// This takes the card's place for someone who may not reveal the codes.
pub view NoCodeCard(reason: Str) {
  <section class="card stack code-card locked" aria-label="The hut's code">
    <Padlocks shown={:hidden}/>
    <p>{reason}</p>
  </section>
}
