// The forms that give advice and edit it.
import calls
import drafts
import editing { Draft }
import widgets/toasts
import ../../share/trades { Trade }
import ../../src/advice
import ../../src/cards { Card }
import ../../src/records { Content, Problem }
import ./layout { Field }

pub view NewAdviceForm(question_id: Text, problem: Problem) {
  live decision = calls.deciding_on(problem)
  var draft = Draft<Content>.blank()

  <form
    class="card no-print"
    edits={edit @draft}
    key={question_id}
    on.submit={
      _ = await Server.advice.give(question_id, @decision.seen, form)
      form.reset()
      toasts.show("Your advice is posted, and waits for its signatures.", kind: :success)
    }
  >
    <h2>"Give advice"</h2>
    <ContentFields label="How would you repair it?" content={edit @draft}/>
    <drafts.Autosave name="advice"/>
    <footer><button class="primary">"Post advice"</button></footer>
  </form>
}

pub view AdviceEditor(card: Card, on.close) {
  live signature_count = card.slots.flat_map(slot => slot.stamps).size
  var draft = Draft.of(card.content)

  <form
    class="editor no-print"
    edits={edit @draft}
    key={card.id}
    on.submit={
      await Server.advice.revise(card.id, form)
      on.close()
    }
  >
    <ContentFields label="Your advice" content={edit @draft}/>
    if @signature_count > 0 {
      <p class="alert warning">
        "Any change clears {@signature_count.with_noun("signature", "signatures")}, and the checkers will have to sign again."
      </p>
    }
    <footer>
      <button type="button" on.click={on.close()}>"Cancel"</button>
      <button class="primary">"Save"</button>
    </footer>
  </form>
}

view ContentFields(label: Str, edit content: Draft<Content>) {
  <div><label>{label} <textarea value={edit @content.text} required></textarea></label></div>
  <fieldset>
    <legend>"Tick every trade that it touches"</legend>
    <div class="trade-boxes">
      for trade in Trade.all {
        <label>
          <input type="checkbox" value={trade} checked={edit @content.trades}/>
          {trade.label}
        </label>
      }
    </div>
  </fieldset>
  <Field
    label="Source, if you have one"
    value={edit @content.source}
    placeholder="The repair manual, a technical note, a page number"
  />
}
