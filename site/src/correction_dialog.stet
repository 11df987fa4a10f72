// Where a warden says which of a hut's codes is really on the lock.
import calls
import ../../share/days
import ../../src/corrections
import ../../src/records { Origin }
import ../../src/register { Standing }
import ./forms { Buttons, FormDialog }

pub view CorrectButton(standing: Standing, choices: [Origin]) {
  live decision = calls.deciding_on(standing.code_number)
  var is_open = false

  <button on.click={@is_open = true}>"Correct the register"</button>
  if @is_open {
    <FormDialog title="Correct the register" on.close={@is_open = false}>
      <form
        on.submit={
          await Server.corrections.correct(standing.hut.id, @decision.seen, form)
          @is_open = false
        }
      >
        <p>
          "Parties will get this code in place of the confirmed one, and be told to look again."
          if standing.change is not none { " The unconfirmed change will stay open." }
        </p>
        <fieldset>
          <legend>"Which code is really on the lock?"</legend>
          for choice in choices {
            <label>
              <input type="radio" name="number" value="{choice.number}" required/>
              "The {describe_code(choice)}"
            </label>
          }
        </fieldset>
        <div><label>"Reason" <textarea name="reason" required></textarea></label></div>
        <Buttons submit="Correct it" on.cancel={@is_open = false}/>
      </form>
    </FormDialog>
  }
}

// One party may have been handed several codes, so this also says which of the hut's it was.
pub fn describe_code(origin: Origin) -> Text {
  var text = "{ordinal(origin.number + 1)} code"
  for i, turn in origin.turns {
    how = match origin.setter {
      :nobody => "on the lock when {turn.name} added the hut"
      :warden => "recorded by {turn.name} as set in person"
      :party if i == 0 => "to be set by {turn.name}'s party"
      :party => "or by {turn.name}'s party"
    }

    text.add(", {how} on {days.span(turn.first_day, turn.last_day)}")
  }

  text
}

fn ordinal(n: Int) -> Text {
  match (n / 10 % 10, n % 10) {
    (1, _) => "{n}th"
    (_, 1) => "{n}st"
    (_, 2) => "{n}nd"
    (_, 3) => "{n}rd"
    else => "{n}th"
  }
}

expect [1, 2, 3, 4, 11, 13, 21, 112].map(ordinal).join(" ")
  == "1st 2nd 3rd 4th 11th 13th 21st 112th"
