// The dialog that hands a repair over to another member.
import calls { Seen }
import text_search
import widgets/combobox { Option, SearchableSelect }
import widgets/dialog
import ../../src/aircraft { Record }
import ../../src/handovers

// `seen` is how many handovers it had. That isn't from a decision, since the dialog itself names
// the repairer, so a handover from before the press needn't stop them.
pub data Handing { seen: Seen<Int>, repairer: Text, choices: List<Option> }

pub fn Handing.load(take record: Record) -> Handing {
  choices = await Server.handovers.candidates(record.id)
  Handing {
    // allow(unchecked-edit): this is kept at the press, so a refresh can't change it.
    seen: Seen.of(record.handover_count),
    repairer: record.repairer,
    choices: choices.map(it => Option { value: it.id, label: it.name }),
  }
}

pub view HandOverDialog(record: Record, handing: Handing, on.close) {
  var typed = ""

  <dialog.Dialog aria-label="Hand this repair over" on.close={on.close()}>
    <form
      on.submit={
        await Server.handovers.add(record.id, handing.seen, form)
        on.close()
      }
    >
      <h2>"Hand over {handing.repairer}'s repair"</h2>
      <p class="muted">
        "The new repairer can end it, and hears of later doubts. They aren't mailed about this, so tell them yourself. Nobody who has had a repair can clear it."
      </p>
      <div class="picker">
        <label for="new-repairer">"New repairer"</label>
        <SearchableSelect
          id="new-repairer"
          name="to_id"
          options={handing.choices.filter(it => text_search.contains(it.label, @typed))}
          mode={:always_open}
          no_options="Nobody of that name can take it."
          not_an_option="Choose a member from the list."
          on.search={@typed = value}
          required
          autofocus
        />
      </div>
      <footer>
        <button type="button" on.click={on.close()}>"Cancel"</button>
        <button class="primary">"Hand it over"</button>
      </footer>
    </form>
  </dialog.Dialog>
}
