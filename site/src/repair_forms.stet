// The buttons and dialogs that end a repair and clear it.
import calls { Seen }
import icons { Icon }
import widgets/dialog
import ../../share/trades { Trade }
import ../../src/aircraft { Record }
import ../../src/clearances
import ../../src/records { Outcome }
import ../../src/repairs

table verb(outcome: Outcome) -> Str {
  :finished  => "Finish"
  :abandoned => "Abandon"
}

pub view EndButtons(record: Record) {
  var ending_as: Outcome? = none

  if not record.may_end_as.is_empty() {
    <footer class="row no-print">
      for outcome in record.may_end_as {
        <button class="small" on.click={@ending_as = outcome}>"{verb(outcome)} repair"</button>
      }
    </footer>
  }
  if @ending_as is some(outcome) {
    <dialog.Dialog aria-label="{verb(outcome)} this repair" on.close={@ending_as = none}>
      <form
        on.submit={
          await Server.repairs.end(record.id, outcome, form)
          @ending_as = none
        }
      >
        <h2>"{verb(outcome)} {record.repairer}'s repair"</h2>
        <p class="muted">
          "This and your note stay on the aircraft's record for good."
          if outcome is :abandoned { " An abandoned repair gets no further alarms." }
          if not record.remaining.is_empty() { " It stays in doubt until it's cleared." }
        </p>
        <NoteField label={if outcome is :finished { "What was done?" } else { "Why?" }}/>
        <footer>
          <button type="button" on.click={@ending_as = none}>"Cancel"</button>
          <button class="primary">"Mark as {outcome.name}"</button>
        </footer>
      </form>
    </dialog.Dialog>
  }
}

pub view ClearButton(record: Record, trade: Trade) {
  // This is the latest alarm that they'd read when they began, since the dialog hides a newer one.
  var seen_alarm: Int? = none

  <button class="small no-print" on.click={@seen_alarm = record.latest_alarm}>
    <Icon name={icons.clipboard_check}/>
    "Clear {trade.word()}"
  </button>
  if @seen_alarm is some(number) {
    <dialog.Dialog aria-label="Clear this repair for {trade.word()}" on.close={@seen_alarm = none}>
      <form
        on.submit={
          await Server.clearances.clear(record.id, Seen.of(number), trade, form)
          @seen_alarm = none
        }
      >
        <h2>"Clear {record.repairer}'s repair for {trade.word()}"</h2>
        <p class="muted">
          "You're saying that you've read the alarms and looked at the aircraft, and that this repair is sound as to {trade.word()}."
        </p>
        <NoteField label="What did you find?"/>
        <footer>
          <button type="button" on.click={@seen_alarm = none}>"Cancel"</button>
          <button class="primary">"Clear it"</button>
        </footer>
      </form>
    </dialog.Dialog>
  }
}

view NoteField(label: Str) {
  <div><label>{label} <textarea name="note" required autofocus></textarea></label></div>
}
