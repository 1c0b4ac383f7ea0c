// The buttons and dialogs that start a repair, end it and clear it.
import calls { Seen }
import icons { Icon }
import widgets/dialog
import widgets/toasts
import ../../share/trades { Trade }
import ../../src/aircraft { Record }
import ../../src/cards { Card }
import ../../src/clearances
import ../../src/records { Outcome }
import ../../src/repairs
import ./layout { Field }
import ./objection_views { Warnings }

// `opposed` is the other advice that the card warns of.
pub view StartDialog(card: Card, opposed: List<Card>, on.close) {
  // This is the version that they'd read when they began, since the dialog hides a newer one.
  var version = card.version

  <dialog.Dialog aria-label="Start a repair on this advice" on.close={on.close()}>
    <form
      on.submit={
        // allow(unchecked-edit): a refresh can't change this var.
        _ = await Server.repairs.start(Seen.of(@version), form)
        toasts.show("The repair is on the aircraft's record.", kind: :success)
        on.close()
      }
    >
      // The focus starts above any warnings, or a small screen would scroll past them.
      <hgroup>
        <h2 tabindex="-1" autofocus>"Start a repair on {card.author}'s advice"</h2>
        <p>
          "The aircraft's record will keep these words and signatures for good, and you'll be told if the advice fails."
        </p>
      </hgroup>
      <Warnings opposed={opposed}/>
      <Field
        label="Registration"
        name="registration"
        placeholder="D-1234"
        required
        autocapitalize="characters"
      />
      <footer>
        <button type="button" on.click={on.close()}>"Cancel"</button>
        <button class="primary">"Start repair"</button>
      </footer>
    </form>
  </dialog.Dialog>
}

table verb(outcome: Outcome) -> Str {
  :finished  => "Finish"
  :abandoned => "Abandon"
}

pub view EndButtons(record: Record) {
  var ending_as: Outcome? = none

  if not record.may_end_as.is_empty() {
    <footer class="row no-print">
      for outcome in record.may_end_as {
        <button class="small" on.click={@ending_as = outcome}>"{verb(outcome)} repair"</button>
      }
    </footer>
  }
  if @ending_as is some(outcome) {
    <dialog.Dialog aria-label="{verb(outcome)} this repair" on.close={@ending_as = none}>
      <form
        on.submit={
          // allow(unchecked-edit): the note begins blank, and replaces nothing.
          await Server.repairs.end(record.id, outcome, form)
          if @ending_as == outcome { @ending_as = none }
        }
      >
        <h2>"{verb(outcome)} {record.repairer}'s repair"</h2>
        <p class="muted">
          "This and your note stay on the aircraft's record for good."
          if outcome is :abandoned { " An abandoned repair gets no further alarms." }
          if not record.remaining.is_empty() { " It stays in doubt until it's cleared." }
        </p>
        <NoteField label={if outcome is :finished { "What was done?" } else { "Why?" }}/>
        <footer>
          <button type="button" on.click={@ending_as = none}>"Cancel"</button>
          <button class="primary">"Mark as {outcome.name}"</button>
        </footer>
      </form>
    </dialog.Dialog>
  }
}

pub view ClearButton(record: Record, trade: Trade) {
  // This is the latest alarm that they'd read when they began, since the dialog hides a newer one.
  var seen_alarm: Int? = none

  <button class="small no-print" on.click={@seen_alarm = record.latest_alarm}>
    <Icon name={icons.clipboard_check}/>
    "Clear {trade.word()}"
  </button>
  if @seen_alarm is some(number) {
    <dialog.Dialog aria-label="Clear this repair for {trade.word()}" on.close={@seen_alarm = none}>
      <form
        on.submit={
          // allow(unchecked-edit): a refresh can't change this number.
          await Server.clearances.clear(record.id, Seen.of(number), trade, form)
          if @seen_alarm == number { @seen_alarm = none }
        }
      >
        <h2>"Clear {record.repairer}'s repair for {trade.word()}"</h2>
        <p class="muted">
          "You're saying that you've read the alarms and looked at the aircraft, and that you've found nothing wrong with this repair's {trade.word()}."
        </p>
        <NoteField label="What did you find?"/>
        <footer>
          <button type="button" on.click={@seen_alarm = none}>"Cancel"</button>
          <button class="primary">"Clear it"</button>
        </footer>
      </form>
    </dialog.Dialog>
  }
}

view NoteField(label: Str) {
  <div><label>{label} <textarea name="note" required autofocus></textarea></label></div>
}
