// One repair in full: what it kept, its handovers, how it ended, and its alarms and clearances.
import icons { Icon }
import locale
import ../../src/aircraft { Record }
import ./badges { RepairBadges }
import ./repair_entries { EntryList }
import ./repair_forms { ClearButton, RepairerButtons }

pub view RepairCard(record: Record) {
  live is_in_doubt = not record.remaining.is_empty()

  <article
    id="repair-{record.id}"
    class="repair"
    class.in-doubt={@is_in_doubt}
    aria-label="{record.repairer}'s repair"
    tabindex="-1"
  >
    <header>
      <RepairBadges outcome={record.ending?.outcome} is_in_doubt={@is_in_doubt}/>
      <p class="started">"Started by {record.starter} on {locale.date_time(record.started_at)}"</p>
      if record.handover_count > 0 { <p class="repairer">"Handed over to {record.repairer}"</p> }
    </header>
    <div class="body stack">
      <h2>
        <a href="/questions/{record.question_id}#advice-{record.advice_id}">{record.title}</a>
      </h2>
      if @is_in_doubt { <StillToClear record={record}/> }
      <Kept record={record}/>
      if record.handover_count > 0 { <Handovers record={record}/> }
      if record.ending is some(ending) {
        <div class="part ending">
          <h3>
            if ending.outcome is :finished { "Finished" } else { "Abandoned" }
            " by {ending.ender} on {locale.date_time(ending.at)}"
          </h3>
          <p class="written">{ending.note}</p>
        </div>
      }
      if not record.entries.is_empty() {
        <div class="part">
          <h3>"Alarms and clearances"</h3>
          <EntryList entries={record.entries}/>
        </div>
      }
      <RepairerButtons record={record}/>
    </div>
  </article>
}

view StillToClear(record: Record) {
  <div class="part doubt">
    <h3><Icon name={icons.siren}/>"Someone must look at the aircraft for each of these trades"</h3>
    <ul class="remaining">
      for remaining in record.remaining {
        <li>
          <p>
            <strong>"{remaining.trade.label}: "</strong>
            if remaining.candidates.is_empty() {
              "nobody can clear it. Ask the workshop leader."
            } else {
              "{locale.list(remaining.candidates, :disjunction)} could clear it."
            }
          </p>
          if remaining.may_clear { <ClearButton record={record} trade={remaining.trade}/> }
        </li>
      }
    </ul>
  </div>
}

view Kept(record: Record) {
  <div class="part kept">
    <h3>"{record.author}'s advice, as it was at the start (version {record.version})"</h3>
    <p class="written">{record.content.text}</p>
    if not record.content.source.is_blank() {
      <p class="muted">"Source: {record.content.source}"</p>
    }
    <ul class="signatures">
      for trade in record.content.trades {
        signers = record.signatures
          .filter(it => it.trade == trade)
          .map(it => "{it.signer} on {locale.moment_date(it.signed_at)}")
        <li><strong>"{trade.label}: "</strong>"signed by {locale.list(signers)}"</li>
      }
    </ul>
  </div>
}

view Handovers(record: Record) {
  live last = record.skipped_handovers + record.handovers.size

  <div class="part">
    <h3>"Handovers"</h3>
    if record.handovers.size < record.handover_count {
      <p class="alert warning row sheets">
        <span>
          "These are handovers {record.skipped_handovers + 1} to {@last} of {record.handover_count}, oldest first."
        </span>
        if record.skipped_handovers > 0 {
          <a class="no-print" href="?repair={record.id}#repair-{record.id}">"First handovers"</a>
        }
        if @last < record.handover_count {
          <a class="no-print" href="?repair={record.id}&skipped={@last}#repair-{record.id}">
            "Later handovers"
          </a>
        }
      </p>
    }
    <ol class="handovers">
      for i, handover in record.handovers key i {
        <li>
          <p><strong>{handover.by}</strong>" handed it from {handover.from} to {handover.to}"</p>
          <small class="muted">{locale.date_time(handover.at)}</small>
        </li>
      }
    </ol>
  </div>
}
