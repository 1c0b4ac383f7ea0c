// One repair in full: what it kept, its handovers, how it ended, and its alarms and clearances.
import icons { Icon }
import locale
import ../../share/trades { Trade }
import ../../src/aircraft { Record }
import ../../src/clearances
import ../../src/records { Outcome }
import ../../src/repairs
import ./badges { RepairBadges }
import ./clear_dialog { ClearDialog, Clearing }
import ./end_dialog { EndDialog, verb }
import ./hand_over_dialog { HandOverDialog, Handing }
import ./repair_entries { EntryList }

pub view RepairCard(record: Record) {
  live is_in_doubt = not record.remaining.is_empty()

  <article
    id="repair-{record.id}"
    class="repair"
    class.in-doubt={@is_in_doubt}
    aria-label="{record.repairer}'s repair"
    tabindex="-1"
  >
    <header>
      <RepairBadges outcome={record.ending?.outcome} is_in_doubt={@is_in_doubt}/>
      <p class="started">"Started by {record.starter} on {locale.date_time(record.started_at)}"</p>
      if record.handover_count > 0 { <p class="repairer">"Handed over to {record.repairer}"</p> }
    </header>
    <div class="body stack">
      <h2>
        <a href="/questions/{record.question_id}#advice-{record.advice_id}">{record.title}</a>
      </h2>
      if @is_in_doubt { <StillToClear record={record}/> }
      <Kept record={record}/>
      if record.handover_count > 0 { <Handovers record={record}/> }
      if record.ending is some(ending) {
        <div class="part ending">
          <h3>
            if ending.outcome is :finished { "Finished" } else { "Abandoned" }
            " by {ending.ender} on {locale.date_time(ending.at)}"
          </h3>
          <p class="written">{ending.note}</p>
        </div>
      }
      if not record.entries.is_empty() {
        <div class="part">
          <h3>"Alarms and clearances"</h3>
          <EntryList entries={record.entries}/>
        </div>
      }
      <RepairerButtons record={record}/>
    </div>
  </article>
}

view StillToClear(record: Record) {
  <div class="part doubt">
    <h3><Icon name={icons.siren}/>"Someone must look at the aircraft for each of these trades"</h3>
    <ul class="remaining">
      for remaining in record.remaining {
        <li>
          <p>
            <strong>"{remaining.trade.label}: "</strong>
            if remaining.candidates.is_empty() {
              "nobody can clear it. Ask the workshop leader."
            } else {
              "{locale.list(remaining.candidates, :disjunction)} could clear it."
            }
          </p>
          if remaining.may_clear { <ClearButton record={record} trade={remaining.trade}/> }
        </li>
      }
    </ul>
  </div>
}

view ClearButton(record: Record, trade: Trade) {
  var clearing: Clearing? = none

  <button class="small no-print" on.click={@clearing = Clearing.of(record)}>
    <Icon name={icons.clipboard_check}/>
    "Clear {trade.word()}"
  </button>
  if @clearing is some(Clearing { seen, alarms }) {
    <ClearDialog
      record={record}
      trade={trade}
      alarms={alarms}
      on.save={
        await Server.clearances.clear(record.id, seen, trade, value)
        if @clearing?.seen.value == seen.value { @clearing = none }
      }
      on.close={@clearing = none}
    />
  }
}

view Kept(record: Record) {
  <div class="part kept">
    <h3>"{record.author}'s advice, as it was at the start (version {record.version})"</h3>
    <p class="written">{record.content.text}</p>
    if not record.content.source.is_blank() {
      <p class="muted">"Source: {record.content.source}"</p>
    }
    <ul class="signatures">
      for trade in record.content.trades {
        signers = record.signatures
          .filter(it => it.trade == trade)
          .map(it => "{it.signer} on {locale.moment_date(it.signed_at)}")
        <li><strong>"{trade.label}: "</strong>"signed by {locale.list(signers)}"</li>
      }
    </ul>
  </div>
}

view Handovers(record: Record) {
  live last = record.skipped_handovers + record.handovers.size

  <div class="part">
    <h3>"Handovers"</h3>
    if record.handovers.size < record.handover_count {
      <p class="alert warning row sheets">
        <span>
          "These are handovers {record.skipped_handovers + 1} to {@last} of {record.handover_count}, oldest first."
        </span>
        if record.skipped_handovers > 0 {
          <a class="no-print" href="?repair={record.id}#repair-{record.id}">"First handovers"</a>
        }
        if @last < record.handover_count {
          <a class="no-print" href="?repair={record.id}&skipped={@last}#repair-{record.id}">
            "Later handovers"
          </a>
        }
      </p>
    }
    <ol class="handovers">
      for i, handover in record.handovers key i {
        <li>
          <p><strong>{handover.by}</strong>" handed it from {handover.from} to {handover.to}"</p>
          <small class="muted">{locale.date_time(handover.at)}</small>
        </li>
      }
    </ol>
  </div>
}

view RepairerButtons(record: Record) {
  // This has no `seen`. The server refuses to finish a repair in doubt, whatever the screen showed.
  var ending_as: Outcome? = none
  var handing: Handing? = none

  if not record.may_end_as.is_empty() or record.may_hand_over {
    <footer class="row no-print">
      for outcome in record.may_end_as {
        <button class="small" on.click={@ending_as = outcome}>"{verb(outcome)} repair"</button>
      }
      if record.may_hand_over {
        <button class="small" on.click={@handing = await Handing.load(record)}>"Hand over"</button>
      }
    </footer>
  }
  if @handing is some(handing) {
    <HandOverDialog record={record} handing={handing} on.close={@handing = none}/>
  }
  if @ending_as is some(outcome) {
    <EndDialog
      record={record}
      outcome={outcome}
      on.save={
        await Server.repairs.end(record.id, outcome, value)
        if @ending_as == outcome { @ending_as = none }
      }
      on.close={@ending_as = none}
    />
  }
}
