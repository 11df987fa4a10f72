// The dialog in which a party says how a lock change went, or a warden says it for them.
import ../../src/changes { Errand }
import ../../src/model/hut { Note }
import ./forms { Buttons, FormDialog }

type Answer = set | not_set | called_off

pub view ReportDialog(errand: Errand, on.close) {
  live title = if errand.has_set_out { "Was the new code set?" } else { "Call off this change?" }

  fn send(answer: Answer, note: Note) {
    if answer is :called_off {
      await Server.changes.call_off(errand.hut_id, errand.number, note)
    } else {
      await Server.changes.report(errand.hut_id, errand.number, answer is :set, note)
    }
  }

  <FormDialog title={@title} on.close={on.close()}>
    <form on.submit={await send(form)}>
      if errand.has_set_out {
        <p>
          "Later parties will get only the code that you choose. If you aren't sure, leave this, and they'll still get both."
        </p>
        <fieldset>
          <label>
            <input type="radio" name="answer" value="set" required/>
            "Yes, the lock is on the new code"
          </label>
          <label>
            <input type="radio" name="answer" value="not_set" required/>
            "No, it's still on the old code"
          </label>
        </fieldset>
      } else {
        <p>
          "Later parties will get only the old code, so make sure that nobody in this party sets the new one."
        </p>
        <input type="hidden" name="answer" value="called_off"/>
      }
      <div><label>"Note for the register" <textarea name="note"></textarea></label></div>
      <Buttons
        submit={if errand.has_set_out { "Send report" } else { "Call it off" }}
        on.cancel={on.close()}
      />
    </form>
  </FormDialog>
}
