// A list of repairs, each of which leads to its aircraft's page.
import locale
import ../../src/repair_lists { Lines }
import ./badges { RepairBadges }
import ./layout { ShowMore }

pub view RepairRows(lines: Lines, on.more) {
  <ul class="link-rows repair-rows">
    for line in lines.shown {
      <li>
        <div class="subject">
          <a href="/aircraft/{line.aircraft_key}?repair={line.id}#repair-{line.id}">
            {line.registration}
          </a>
          if line.title is some(title) { <span>{title}</span> }
          <small>
            if line.is_handed_over {
              "Handed over to {line.repairer} · Started"
            } else {
              "Started by {line.repairer}"
            }
            " on {locale.moment_date(line.started_at)}, from version {line.version}"
          </small>
        </div>
        <div class="marks">
          for trade in line.remaining {
            <span class="trade-chip">
              {trade.label} <span class="sr-only">" needs clearing"</span>
            </span>
          }
          <RepairBadges outcome={line.outcome} is_in_doubt={not line.remaining.is_empty()}/>
        </div>
      </li>
    }
  </ul>
  <ShowMore shown={lines.shown.size} count={lines.count} things="repairs" on.more={on.more()}/>
}
