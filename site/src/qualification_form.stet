// The form in which a leader records, renews or ends one qualification.
import editing { Draft }
import widgets/dialog
import ../../share/trades { Trade }
import ../../src/qualifications
import ../../src/register { Checker }
import ./checkers_screen { held_for }
import ./layout { Field }

pub view QualificationDialog(checker: Checker, trade: Trade, on.close) {
  live saved = held_for(checker, trade)?.qualification

  // Only an empty cell starts switched on. If another leader ends the qualification while this is
  // open, Save mustn't bring it back.
  var is_new = @saved is none
  var draft = Draft.of(@saved).preset((edit new) => if @is_new { new.switch(true) })

  <dialog.Dialog aria-label="{trade.label} for {checker.name}" on.close={on.close()}>
    <form
      edits={edit @draft}
      key={"{checker.id} {trade.name}"}
      on.submit={
        await Server.qualifications.set(checker.id, trade, form)
        on.close()
      }
    >
      <hgroup><h2>"{trade.label} for {checker.name}"</h2><p>{checker.email}</p></hgroup>
      <label>
        <input type="checkbox" role="switch" checked={edit @draft}/>
        "Qualified to check {trade.word()}"
      </label>
      if @draft.is_on() {
        <Field label="Last day, if there is one" type="date" value={edit @draft.last_day}/>
        <Field label="Based on" value={edit @draft.basis} placeholder="A course or a license"/>
      } else if @saved is not none {
        <p class="alert warning">
          "Their signatures for {trade.word()} will stop counting. Advice that rests on them alone becomes provisional."
        </p>
      }
      <footer>
        <button type="button" on.click={on.close()}>"Cancel"</button>
        <button class="primary">"Save"</button>
      </footer>
    </form>
  </dialog.Dialog>
}
