// The dialog that finishes a repair or abandons it.
import widgets/dialog
import ../../src/aircraft { Record }
import ../../src/records { Note, Outcome }
import ./layout { LongField }

pub table verb(outcome: Outcome) -> Str {
  :finished  => "Finish"
  :abandoned => "Abandon"
}

pub view EndDialog(record: Record, outcome: Outcome, on.save: Note, on.close) {
  fn save(note: Note) { await on.save(note) }

  <dialog.Dialog aria-label="{verb(outcome)} this repair" on.close={on.close()}>
    <form on.submit={await save(form)}>
      <h2>"{verb(outcome)} {record.repairer}'s repair"</h2>
      <p class="muted">
        "This and your note stay on the aircraft's record for good."
        if outcome is :abandoned { " An abandoned repair gets no further alarms." }
        if not record.remaining.is_empty() { " It stays in doubt until it's cleared." }
      </p>
      <LongField
        label={if outcome is :finished { "What was done?" } else { "Why?" }}
        name="note"
        required
        autofocus
      />
      <footer>
        <button type="button" on.click={on.close()}>"Cancel"</button>
        <button class="primary">"Mark as {outcome.name}"</button>
      </footer>
    </form>
  </dialog.Dialog>
}
