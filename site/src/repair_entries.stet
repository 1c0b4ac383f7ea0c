// A repair's alarms and clearances.
import locale
import ../../src/aircraft { Entry, Happening }

pub view EntryList(entries: List<Entry>) {
  <ol class="entries">
    for i, entry in entries key i { <EntryRow entry={entry}/> }
  </ol>
}

view EntryRow(entry: Entry) {
  <li class.cleared={entry.happening is :cleared(_, _, _)}>
    <p><strong>{entry.actor}</strong>" {summary(entry.happening)}"</p>
    if entry.happening is :objected(_, words) | :cleared(_, words, _) {
      <p class="written">{words}</p>
    }
    <small class="muted">
      if entry.happening is :cleared(_, _, _) { "Clearance" } else { "Alarm" }
      " · {locale.date_time(entry.at)}"
    </small>
  </li>
}

fn summary(happening: Happening) -> Text {
  match happening {
    :objected(trade, _) => "objected to the advice, as a checker of {trade.word()}"
    :edited => "edited the advice"
    :withdrew => "withdrew the advice"
    :took_back(trade) => "took back their signature for {trade.word()}"
    :cleared(trade, _, false) => "cleared {trade.word()}"
    :cleared(trade, _, true) => "cleared {trade.word()}, which ended the doubt"
  }
}

// The alarms since the last doubt ended, newest first.
pub fn present_alarms(entries: [Entry]) -> List<Entry> {
  var alarms = List<Entry>()
  for entry in reverse entries {
    match entry.happening {
      :cleared(_, _, true) => break
      :cleared(_, _, false) => {}
      else => alarms.push(entry)
    }
  }

  alarms
}
