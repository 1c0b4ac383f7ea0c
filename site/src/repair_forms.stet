// The buttons and dialogs that hand a repair over, end it and clear it.
import calls { Seen }
import icons { Icon }
import text_search
import widgets/combobox { Option, SearchableSelect }
import widgets/dialog
import ../../share/trades { Trade }
import ../../src/aircraft { Entry, Record }
import ../../src/clearances
import ../../src/handovers
import ../../src/records { Outcome }
import ../../src/repairs
import ./layout { LongField }
import ./repair_entries { EntryList }

table verb(outcome: Outcome) -> Str {
  :finished  => "Finish"
  :abandoned => "Abandon"
}

pub view RepairerButtons(record: Record) {
  var ending_as: Outcome? = none
  var handing: Handing? = none

  fn begin_handing() {
    seen = copy record
    choices = await Server.handovers.candidates(seen.id)
    @handing = Handing { seen, choices: choices.map(it => Option { value: it.id, label: it.name }) }
  }

  if not record.may_end_as.is_empty() or record.may_hand_over {
    <footer class="row no-print">
      for outcome in record.may_end_as {
        <button class="small" on.click={@ending_as = outcome}>"{verb(outcome)} repair"</button>
      }
      if record.may_hand_over {
        <button class="small" on.click={await begin_handing()}>"Hand over"</button>
      }
    </footer>
  }
  if @handing is some(handing) {
    <HandOverDialog handing={handing} on.close={@handing = none}/>
  }
  if @ending_as is some(outcome) {
    <dialog.Dialog aria-label="{verb(outcome)} this repair" on.close={@ending_as = none}>
      <form
        on.submit={
          // allow(unchecked-edit): the note begins blank, and replaces nothing.
          await Server.repairs.end(record.id, outcome, form)
          if @ending_as == outcome { @ending_as = none }
        }
      >
        <h2>"{verb(outcome)} {record.repairer}'s repair"</h2>
        <p class="muted">
          "This and your note stay on the aircraft's record for good."
          if outcome is :abandoned { " An abandoned repair gets no further alarms." }
          if not record.remaining.is_empty() { " It stays in doubt until it's cleared." }
        </p>
        <LongField
          label={if outcome is :finished { "What was done?" } else { "Why?" }}
          name="note"
          required
          autofocus
        />
        <footer>
          <button type="button" on.click={@ending_as = none}>"Cancel"</button>
          <button class="primary">"Mark as {outcome.name}"</button>
        </footer>
      </form>
    </dialog.Dialog>
  }
}

// `seen` is the repair as it was when they began, since the dialog hides a newer handover.
data Handing { seen: Record, choices: List<Option> }

view HandOverDialog(handing: Handing, on.close) {
  var typed = ""

  <dialog.Dialog aria-label="Hand this repair over" on.close={on.close()}>
    <form
      on.submit={
        // allow(unchecked-edit): a refresh can't change what was seen.
        await Server.handovers.add(handing.seen.id, Seen.of(handing.seen.handover_count), form)
        await on.close()
      }
    >
      <h2>"Hand over {handing.seen.repairer}'s repair"</h2>
      <p class="muted">
        "The new repairer can end it, and hears of later doubts. They aren't mailed about this, so tell them yourself. Nobody who has had a repair can clear it."
      </p>
      <div class="picker">
        <label for="new-repairer">"New repairer"</label>
        <SearchableSelect
          id="new-repairer"
          name="to_id"
          options={handing.choices.filter(it => text_search.contains(it.label, @typed))}
          mode={:always_open}
          no_options="Nobody of that name can take it."
          not_an_option="Choose a member from the list."
          on.search={@typed = value}
          required
          autofocus
        />
      </div>
      <footer>
        <button type="button" on.click={on.close()}>"Cancel"</button>
        <button class="primary">"Hand it over"</button>
      </footer>
    </form>
  </dialog.Dialog>
}

pub view ClearButton(record: Record, trade: Trade) {
  // This is the repair as it was when they began. The dialog shows just the alarms that it answers.
  var seen: Record? = none

  <button class="small no-print" on.click={@seen = record}>
    <Icon name={icons.clipboard_check}/>
    "Clear {trade.word()}"
  </button>
  if @seen is some(Record { latest_alarm: some(number), entries, .. }) {
    <dialog.Dialog aria-label="Clear this repair for {trade.word()}" on.close={@seen = none}>
      <form
        on.submit={
          // allow(unchecked-edit): a refresh can't change this number.
          await Server.clearances.clear(record.id, Seen.of(number), trade, form)
          if @seen?.latest_alarm == number { @seen = none }
        }
      >
        // The focus starts above the alarms, or a small screen would scroll past them.
        <h2 tabindex="-1" autofocus>"Clear {record.repairer}'s repair for {trade.word()}"</h2>
        <PresentAlarms entries={entries}/>
        <p class="muted">
          "You're saying that you've read the alarms and looked at the aircraft, and that you've found nothing wrong with this repair's {trade.word()}."
        </p>
        <LongField label="What did you find?" name="note" required/>
        <footer>
          <button type="button" on.click={@seen = none}>"Cancel"</button>
          <button class="primary">"Clear it"</button>
        </footer>
      </form>
    </dialog.Dialog>
  }
}

const most_alarms_shown = 20

view PresentAlarms(entries: List<Entry>) {
  live alarms = present_alarms(entries)
  live more_count = @alarms.size - most_alarms_shown

  <EntryList entries={@alarms[..min(most_alarms_shown, @alarms.size)]}/>
  if @more_count > 0 {
    <p class="alert warning more-alarms">
      "The aircraft's page has {@more_count.with_noun("more alarm", "more alarms")} in this doubt."
    </p>
  }
}

// The alarms since the last doubt ended, newest first.
fn present_alarms(entries: [Entry]) -> List<Entry> {
  var alarms = List<Entry>()
  for entry in reverse entries {
    match entry.happening {
      :cleared(_, _, true) => break
      :cleared(_, _, false) => {}
      else => alarms.push(entry)
    }
  }

  alarms
}
