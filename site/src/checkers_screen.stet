// The register: who may check each trade. A leader changes it here too.
import icons { Icon }
import locale
import extra/data_table
import ../../share/trades { Trade }
import ../../src/account
import ../../src/register { Checker, Held }
import ./layout { Shell }
import ./qualification_form { QualificationDialog }
import ./register_log { RegisterLog }

// allow(may-not-terminate): the recursion that it reports is inside extra/data_table.
view CheckersScreen() at "/checkers" in Shell {
  live checkers = await Server.register.checkers()
  live log = await Server.register.log()
  live me = await Server.account.me()
  live columns = [data_table.column("name", "Name")]
    + Trade.all.map(trade => data_table.column(trade.name, trade.label, has_data: false))
  live table = data_table.table(@checkers, checker => checker.id, @columns)
  var editing: (Text, Trade)? = none

  <title>"Checkers"</title>
  <hgroup>
    <h1>"Who can check what"</h1>
    <p>
      "A signature only counts while its signer is qualified. "
      if @me.is_leader { "Choose a cell to record, renew or end a qualification." }
    </p>
  </hgroup>
  <dl class="trade-depths">
    for trade in Trade.all { <TradeDepth trade={trade} checkers={@checkers}/> }
  </dl>
  <data_table.Table
    table={@table}
    label="Qualifications"
    class="register pin-first"
    cards={false}
    empty="The workshop leader hasn't recorded any checkers yet."
  >
    view cell(checker, field) {
      match Trade.from_name(field) {
        some(trade) => <Cell
          checker={checker}
          trade={trade}
          may_edit={@me.is_leader}
          on.edit={@editing = (checker.id, trade)}
        />
        none => <div class="checker-name">{checker.name} <small>{checker.email}</small></div>
      }
    }
  </data_table.Table>
  if @table.page_count > 1 { <data_table.Footer table={@table}/> }
  <RegisterLog lines={@log}/>

  if @editing is some((id, trade)) and @checkers.first_where(it => it.id == id) is some(checker) {
    <QualificationDialog
      key={"{id} {trade.name}"}
      checker={checker}
      trade={trade}
      on.close={@editing = none}
    />
  }
}

pub fn held_for(checker: Checker, trade: Trade) -> Held? {
  checker.held.first_where(held => held.trade == trade)
}

// With one checker, a trade stalls whenever they give the advice themselves.
view TradeDepth(trade: Trade, checkers: List<Checker>) {
  live names = checkers
    .filter(it => held_for(it, trade)?.validity is some(:current | :ending_soon))
    .map(it => it.name)

  <div>
    <dt>{trade.label} <small lang="de">{trade.german}</small></dt>
    match @names.size {
      0 => <dd class="status danger">"No checker"</dd>
      1 => <dd class="status warning">"Only 1 checker"</dd>
      else => <dd class="status success">"{@names.size} checkers"</dd>
    }
    if not @names.is_empty() { <dd class="names muted">{@names.join("\n")}</dd> }
  </div>
}

view Cell(checker: Checker, trade: Trade, may_edit: Bool, on.edit) {
  live held = held_for(checker, trade)

  if may_edit {
    <button class="plain cell" aria-label="{trade.label} for {checker.name}" on.click={on.edit()}>
      if @held is some(held) { <HeldBadge held={held}/> } else { <Icon name={icons.plus}/> }
    </button>
  } else if @held is some(held) {
    <HeldBadge held={held}/>
  }
}

view HeldBadge(held: Held) {
  live last_day = held.qualification.last_day.map(day => locale.date(day)) else ""

  match held.validity {
    :current if @last_day.is_empty() => <span class="badge success">"Qualified"</span>
    :current => <span class="badge success">"To {@last_day}"</span>
    :ending_soon => <span class="badge warning">"Ends {@last_day}"</span>
    :lapsed => <span class="badge danger">"Ended {@last_day}"</span>
  }
}
