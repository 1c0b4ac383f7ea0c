// One piece of advice: how it stands, what it says, and who has signed for it.
import avatar { Avatar }
import calls { Seen }
import icons { Icon }
import locale
import widgets/dialog
import ../../src/advice { Version }
import ../../src/cards { Card }
import ../../src/repair_lists { Lines }
import ./advice_forms { AdviceEditor }
import ./badges { StandingBadge }
import ./history_sheet { HistorySheet }
import ./layout
import ./objection_views { ObjectionDialog, ObjectionNote, Warnings }
import ./repair_rows { RepairRows }
import ./sign_off { SignOff }
import ./start_dialog { StartDialog }

// `opposed` is the other advice that it warns of. `children` is its list of repairs.
pub view AdviceCard(card: Card, opposed: List<Card>, children: view()) {
  var is_editing = false

  <article
    id="advice-{card.id}"
    class="advice is-{card.standing.name}"
    aria-label="{card.author}'s advice"
    tabindex="-1"
  >
    <header>
      <StandingBadge standing={card.standing}/>
      <p class="verdict">{verdict(card)}</p>
    </header>
    <div class="body stack">
      <Byline card={card}/>
      if @is_editing {
        <AdviceEditor card={card} on.close={@is_editing = false}/>
      }

      // The label and the stamps are about the saved words, so those are what's printed.
      <p class="written" class.print-only={@is_editing}>{card.content.text}</p>
      if not card.content.source.is_blank() {
        <p class="source muted" class.print-only={@is_editing}>
          <Icon name={icons.book_open}/>{card.content.source}
        </p>
      }
      for objection in card.objections { <ObjectionNote card={card} objection={objection}/> }
      if card.set_aside_count > 0 {
        <p class="muted">
          "A leader has set {card.set_aside_count.with_noun("objection", "objections")} aside. The history says why."
        </p>
      }
      <Warnings opposed={opposed}/>
      <SignOff card={card} opposed={opposed}/>
      children()
      if not @is_editing {
        <Buttons card={card} opposed={opposed} on.edit={@is_editing = true}/>
      }
    </div>
  </article>
}

// For advice that has repairs. `lines` is none until their list has come.
pub view AdviceRepairs(lines: Lines?, has_failed: Bool, on.more) {
  <div class="repairs stack">
    <h3>"Repairs that followed this advice"</h3>
    if has_failed or (lines is none and layout.is_out_of_date) {
      <p class="alert warning">
        "This advice has repairs, but their list can't be loaded just now."
      </p>
    } else if lines is some(listed) {
      if layout.is_out_of_date {
        <p class="alert warning no-print">"This list may be out of date."</p>
      }
      <RepairRows lines={listed} on.more={on.more()}/>
    } else {
      <p class="muted">"The list of repairs is loading…"</p>
    }
  </div>
}

// Says why the advice is checked, or all that still stands in its way.
fn verdict(card: Card) -> Text {
  if card.withdrawn_by is some(name) { return "Withdrawn by {name}. Don't follow it." }
  if card.standing is :checked { return "Signed for every trade, with no open objection." }

  var reasons = List<Text>()
  if not card.objections.is_empty() {
    reasons.push("{card.objections.size.with_noun("objection is", "objections are")} open.")
  }

  uncovered = card.slots.filter(slot => not slot.is_covered).map(slot => slot.trade.word())
  if not uncovered.is_empty() { reasons.push("Not yet covered: {locale.list(uncovered)}.") }
  reasons.join(" ")
}

view Byline(card: Card) {
  <p class="byline">
    <Avatar name={card.author}/>
    <strong>{card.author}</strong>
    <span class="muted">
      {locale.moment_date(card.given_at)}
      if card.version.number > 1 { " · version {card.version.number}" }
    </span>
  </p>
}

view Buttons(card: Card, opposed: List<Card>, on.edit) {
  live decision = calls.deciding_on(card.version)
  var starting: Seen<Version>? = none
  var objecting: Version? = none
  var shows_history = false

  action withdraw() {
    skip if running

    is_sure = await dialog.confirm(
      "Withdraw this advice?",
      detail: "It stays on the board, marked as withdrawn. This can't be undone.",
      accept: "Withdraw for good",
      is_destructive: true,
    )
    if is_sure { await Server.advice.withdraw(@decision.seen) }
  }

  <footer class="row no-print">
    if card.may_start_repair {
      <button class="small" on.click={@starting = start_dialog.seen_on(card)}>
        <Icon name={icons.wrench}/>
        "Start a repair"
      </button>
    }
    if not card.may_object_in.is_empty() {
      <button class="ghost small" on.click={@objecting = card.version}>
        <Icon name={icons.octagon_alert}/>
        "Object"
      </button>
    }
    if card.may_revise {
      <button class="ghost small" on.click={on.edit()}><Icon name={icons.pencil}/>"Edit"</button>
    }
    if card.may_withdraw {
      <button class="ghost small" on.click={withdraw()}><Icon name={icons.ban}/>"Withdraw"</button>
    }
    <button
      class="ghost small end"
      aria-label="History of {card.author}'s advice"
      on.click={@shows_history = true}
    >
      <Icon name={icons.history}/>
      "History"
    </button>
  </footer>
  if @shows_history {
    <HistorySheet card={card} on.close={@shows_history = false}/>
  }
  if @starting is some(seen) {
    <StartDialog card={card} opposed={opposed} seen={seen} on.close={@starting = none}/>
  }
  if @objecting is some(seen) {
    <ObjectionDialog card={card} seen={seen} on.close={@objecting = none}/>
  }
}
