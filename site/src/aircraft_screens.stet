// The list of aircraft, and each one's record of repairs.
import icons { Icon }
import locale
import extra/data_table { DataTable }
import ../../src/aircraft
import ./badges { DoubtBadge }
import ./layout { Shell }
import ./repair_card { RepairCard }

// allow(may-not-terminate): the recursion that it reports is inside extra/data_table.
view FleetScreen() at "/aircraft" in Shell {
  live fleet = await Server.aircraft.list()
  live columns = [
    data_table.column("registration", "Registration", sortable: false, also_shows: ["key"]),
    data_table.column("repair_count", "Repairs", sortable: false, searchable: false),
    data_table.column("doubt_count", "In doubt", sortable: false, searchable: false),
  ]
  live table = data_table.table(@fleet, it => it.key, @columns)

  <title>"Aircraft"</title>
  <div class="reading stack">
    <hgroup>
      <h1>"Aircraft"</h1>
      <p>"An aircraft is listed once someone has started a repair on it, from checked advice."</p>
    </hgroup>
    if @fleet.is_empty() {
      <p class="empty">"Nobody has started a repair yet."</p>
    } else {
      <DataTable table={@table} label="Aircraft">
        view cell(summary, field) {
          match field {
            "registration" => <a class="row-link" href="/aircraft/{summary.key}">
              {summary.registration}
            </a>
            "doubt_count" if summary.doubt_count > 0 => <DoubtBadge count={summary.doubt_count}/>
            "doubt_count" => <span class="muted">"None"</span>
            else => "{@table.cell_text(summary, field)}"
          }
        }
      </DataTable>
    }
  </div>
}

// `repair` is one that has to be shown, even if they don't all fit. Its handovers begin after the
// first `skipped`.
view LogbookScreen(
  registration: Text,
  repair: Text? = none,
  skipped: Size = 0,
) at "/aircraft/{registration}" in Shell {
  live shown = await Server.aircraft.get(registration, repair, skipped)

  <title>"Repairs to {@shown.registration}"</title>
  <div class="reading stack">
    <p class="print-only alert">
      "This is how things stood on {locale.date(@shown.as_of)}. A repair can fall into doubt later, so look at the board again before you rely on it."
    </p>
    <h1>"Repairs to {@shown.registration}"</h1>
    <div class="no-print">
      <button class="small" on.click={Window.print()}><Icon name={icons.printer}/>"Print"</button>
    </div>
    if @shown.repairs.size < @shown.count {
      <p class="alert warning row sheets">
        <span>
          "These are repairs {@shown.newer_count + 1} to {@shown.newer_count + @shown.repairs.size} of {@shown.count}, newest first."
        </span>
        if @shown.newer_count > 0 {
          <a class="no-print" href="/aircraft/{registration}">"Newest repairs"</a>
        }
        if @shown.older_id is some(id) {
          <a class="no-print" href="/aircraft/{registration}?repair={id}">"Older repairs"</a>
        }
      </p>
    }
    for record in @shown.repairs { <RepairCard record={record}/> }
  </div>
}
