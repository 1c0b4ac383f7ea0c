// The dialog that clears one trade of a repair that's in doubt.
import calls { Seen }
import widgets/dialog
import ../../share/trades { Trade }
import ../../src/aircraft { Entry, Record }
import ../../src/records { Note }
import ./layout { LongField }
import ./repair_entries { EntryList, present_alarms }

// `seen` is the number of the latest alarm. That isn't from a decision, since the dialog itself
// shows the `alarms` that it answers, so one from before the press needn't stop them.
pub data Clearing { seen: Seen<Int>, alarms: List<Entry> }

// Gives none if the repair has had no alarm.
pub fn Clearing.of(record: Record) -> Clearing? {
  // allow(unchecked-edit): this is kept at the press, so a refresh can't change it.
  Clearing { seen: Seen.of(try record.latest_alarm), alarms: present_alarms(record.entries) }
}

pub view ClearDialog(record: Record, trade: Trade, alarms: List<Entry>, on.save: Note, on.close) {
  fn save(note: Note) { await on.save(note) }

  <dialog.Dialog aria-label="Clear this repair for {trade.word()}" on.close={on.close()}>
    // allow(unchecked-edit): the note begins blank, and replaces nothing.
    <form on.submit={await save(form)}>
      // The focus starts above the alarms, or a small screen would scroll past them.
      <h2 tabindex="-1" autofocus>"Clear {record.repairer}'s repair for {trade.word()}"</h2>
      <Alarms alarms={alarms}/>
      <p class="muted">
        "You're saying that you've read the alarms and looked at the aircraft, and that you've found nothing wrong with this repair's {trade.word()}."
      </p>
      <LongField label="What did you find?" name="note" required/>
      <footer>
        <button type="button" on.click={on.close()}>"Cancel"</button>
        <button class="primary">"Clear it"</button>
      </footer>
    </form>
  </dialog.Dialog>
}

const most_alarms_shown = 20

view Alarms(alarms: List<Entry>) {
  live more_count = alarms.size - most_alarms_shown

  <EntryList entries={alarms[..min(most_alarms_shown, alarms.size)]}/>
  if @more_count > 0 {
    <p class="alert warning more-alarms">
      "The aircraft's page has {@more_count.with_noun("more alarm", "more alarms")} in this doubt."
    </p>
  }
}
