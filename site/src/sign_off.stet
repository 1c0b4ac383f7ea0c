// The boxes under a piece of advice, one for each ticked trade, like those on an inspection sheet.
import calls
import icons { Icon }
import locale
import widgets/dialog
import ../../share/trades { Trade }
import ../../src/cards { Card, Slot, Stamp }
import ../../src/signatures

pub view SignOff(card: Card) {
  live decision = calls.deciding_on(card.version)

  action sign(trade: Trade) {
    skip if running

    is_sure = await dialog.confirm(
      "Sign for {trade.word()}?",
      detail: "You're saying that you've read {card.author}'s advice, and that what it says about {trade.word()} is sound.",
      accept: "Sign",
    )
    if is_sure { await Server.signatures.sign(@decision.seen, trade) }
  }

  <ul class="slots">
    for slot in card.slots {
      <li class="slot" class.covered={slot.is_covered} tabindex="-1">
        <h3>{slot.trade.label} <small lang="de">{slot.trade.german}</small></h3>
        for stamp in slot.stamps key (stamp.signer, stamp.signed_at) {
          <StampMark stamp={stamp}/>
        }
        if not slot.is_covered and card.standing is not :withdrawn { <Candidates slot={slot}/> }
        if slot.may_sign {
          <button
            class="small no-print"
            class.primary={not slot.is_covered and card.objections.is_empty()}
            on.click={sign(slot.trade)}
          >
            <Icon name={icons.signature}/>
            "Sign for {slot.trade.word()}"
          </button>
        }
        if slot.stamps.any(stamp => stamp.is_mine) {
          <button
            class="link no-print"
            aria-label="Take back my signature for {slot.trade.word()}"
            on.click={await Server.signatures.take_back(card.id, slot.trade)}
          >
            "Take back my signature"
          </button>
        }
      </li>
    }
  </ul>
}

view StampMark(stamp: Stamp) {
  <p class="stamp" class.void={not stamp.counts}>
    <strong>{stamp.signer}</strong>
    <small>
      if stamp.counts {
        "Signed {locale.moment_date(stamp.signed_at)}"
      } else {
        "No longer qualified"
      }
    </small>
  </p>
}

view Candidates(slot: Slot) {
  if slot.candidates.is_empty() {
    <p class="candidates danger">"Uncovered, and nobody can sign. Ask the workshop leader."</p>
  } else {
    <p class="candidates">
      "Uncovered. "
      <strong>{locale.list(slot.candidates, :disjunction)}</strong>
      " could sign."
    </p>
  }
}
