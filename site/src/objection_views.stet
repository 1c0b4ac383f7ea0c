// The open objections on a piece of advice, and the forms that raise one and set one aside.
import calls { Seen }
import icons { Icon }
import locale
import widgets/dialog
import ../../src/advice { Version }
import ../../src/cards { Card, OpenObjection }
import ../../src/objections
import ../../src/records { Reason }
import ./layout { LongField }

const stays_withdrawn =
  "The advice stays withdrawn, and no other advice will warn of this objection."

pub view ObjectionNote(card: Card, objection: OpenObjection) {
  live decision = calls.deciding_on(card.version)

  // As with signing, this is from the decision, so that an edit from before the press stops it too.
  var setting_aside: Seen<Version>? = none

  action lift() {
    skip if running

    is_sure = await dialog.confirm(
      "Lift your objection?",
      detail: if card.standing is :withdrawn {
        stays_withdrawn
      } else {
        "You're saying that the advice, as it now reads, no longer has this problem."
      },
      accept: "Lift it",
    )
    if is_sure {
      await Server.objections.lift(@decision.seen, objection.number)
    }
  }

  <aside class="objection" aria-label="{objection.objector}'s objection">
    <h3><Icon name={icons.octagon_alert}/>"{objection.objector} objects"</h3>
    <p class="written">{objection.reason}</p>
    <p class="about muted">
      "{objection.trade.label} · {locale.moment_date(objection.raised_at)}"
      if objection.version != card.version.number {
        " · about version {objection.version}, which has since been edited"
      }
    </p>
    if objection.may_lift {
      <button class="link no-print" on.click={lift()}>"Lift my objection"</button>
    }
    if objection.may_set_aside {
      <button class="link no-print" on.click={@setting_aside = @decision.seen}>"Set aside"</button>
    }
  </aside>
  if @setting_aside is some(seen) {
    <SetAsideDialog
      card={card}
      objection={objection}
      on.save={
        await Server.objections.set_aside(seen, objection.number, value)
        if @setting_aside?.value == seen.value { @setting_aside = none }
      }
      on.close={@setting_aside = none}
    />
  }
}

view SetAsideDialog(card: Card, objection: OpenObjection, on.save: Reason, on.close) {
  fn save(reason: Reason) { await on.save(reason) }

  <dialog.Dialog aria-label="Set this objection aside" on.close={on.close()}>
    <form on.submit={await save(form)}>
      <h2>"Set {objection.objector}'s objection aside"</h2>
      <p class="muted">
        if card.standing is :withdrawn {
          {stays_withdrawn}
        } else {
          "It will no longer hold this advice back."
        }
        " Everyone can read your reason."
      </p>
      <LongField label="Why doesn't it apply?" name="reason" required autofocus/>
      <footer>
        <button type="button" on.click={on.close()}>"Cancel"</button>
        <button class="primary">"Set it aside"</button>
      </footer>
    </form>
  </dialog.Dialog>
}

// The open objections to an author's other advice on the same question.
pub view Warnings(opposed: List<Card>) {
  for other in opposed {
    which = if other.standing is :withdrawn { "a withdrawn answer" } else { "another answer" }
    for objection in other.objections {
      <aside class="other-objection" aria-label="Warning about other advice">
        <h3>
          <Icon name={icons.triangle_alert}/>
          "Warning: {objection.objector} objects to other advice by {other.author}"
        </h3>
        <p class="written">{objection.reason}</p>
        <p class="about muted">
          "{objection.trade.label} · {locale.moment_date(objection.raised_at)} · about {which} to this question"
        </p>
      </aside>
    }
  }
}

// `seen` is a plain Version, since no edit stops an objection. It only says which one it's about.
pub view ObjectionDialog(card: Card, seen: Version, on.close) {
  // The trades that are ticked come first, so that one of those is chosen to begin with.
  live offered = card.may_object_in.sorted_by(trade => not card.content.trades.has(trade))
  live has_signed = card.slots.any(slot => slot.stamps.any(stamp => stamp.is_mine))

  <dialog.Dialog aria-label="Object to this advice" on.close={on.close()}>
    <form
      on.submit={
        await Server.objections.raise(seen, form)
        on.close()
      }
    >
      <h2>"Object to {card.author}'s advice"</h2>
      <p class="muted">
        "It will be provisional until your objection is closed, even if it's edited."
        if @has_signed { " Objecting takes back your signature." }
      </p>
      <label>
        "Trade"
        <select name="trade">
          for trade in @offered {
            <option value={trade}>
              {trade.label}
              if not card.content.trades.has(trade) { " (not ticked)" }
            </option>
          }
        </select>
      </label>
      <LongField label="What's wrong or missing?" name="reason" required autofocus/>
      <footer>
        <button type="button" on.click={on.close()}>"Cancel"</button>
        <button class="danger">"Raise objection"</button>
      </footer>
    </form>
  </dialog.Dialog>
}
