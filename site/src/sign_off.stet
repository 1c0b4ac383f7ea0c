// The boxes under a piece of advice, one for each ticked trade, like those on an inspection sheet.
import calls { Seen }
import icons { Icon }
import locale
import widgets/dialog
import ../../share/trades { Trade }
import ../../src/advice { Version }
import ../../src/cards { Card, Slot, Stamp }
import ../../src/signatures
import ./objection_views { Warnings }

pub view SignOff(card: Card, opposed: List<Card>) {
  live decision = calls.deciding_on(card.version)
  var signing: Signing? = none

  // Nothing is typed in its dialog, so that closes first, and a refusal shows beside the new words.
  action sign(seen: Seen<Version>, trade: Trade) {
    skip if running

    @signing = none
    await Server.signatures.sign(seen, trade)
  }

  <ul class="slots">
    for slot in card.slots {
      <li class="slot" class.covered={slot.is_covered} tabindex="-1">
        <h3>{slot.trade.label} <small lang="de">{slot.trade.german}</small></h3>
        for stamp in slot.stamps key (stamp.signer, stamp.signed_at) {
          <StampMark stamp={stamp}/>
        }
        if not slot.is_covered and card.standing is not :withdrawn { <Candidates slot={slot}/> }
        if slot.may_sign {
          <button
            class="small no-print"
            class.primary={not slot.is_covered and card.objections.is_empty()}
            on.click={@signing = Signing { seen: @decision.seen, trade: slot.trade }}
          >
            <Icon name={icons.signature}/>
            "Sign for {slot.trade.word()}"
          </button>
        }
        if slot.stamps.any(stamp => stamp.is_mine) {
          <button
            class="link no-print"
            aria-label="Take back my signature for {slot.trade.word()}"
            on.click={await Server.signatures.take_back(card.id, slot.trade)}
          >
            "Take back my signature"
          </button>
        }
      </li>
    }
  </ul>
  if @signing is some(Signing { seen, trade }) {
    <SignDialog
      card={card}
      opposed={opposed}
      trade={trade}
      on.save={sign(seen, trade)}
      on.close={@signing = none}
    />
  }
}

// `seen` is from the decision, since they may have read the words long before they pressed, and an
// edit since then has to stop them too.
data Signing { seen: Seen<Version>, trade: Trade }

// This isn't `dialog.confirm`, whose words would miss a warning that came while it was open.
view SignDialog(card: Card, opposed: List<Card>, trade: Trade, on.save, on.close) {
  <dialog.AlertDialog aria-label="Sign for {trade.word()}?" on.close={on.close()}>
    <form on.submit={on.save()}>
      // The focus starts above any warnings, or a small screen would scroll past them.
      <hgroup>
        <h2 tabindex="-1" autofocus>"Sign for {trade.word()}?"</h2>
        <p>
          "You're saying that you've read {card.author}'s advice, and that what it says about {trade.word()} is sound."
        </p>
      </hgroup>
      <Warnings opposed={opposed}/>
      <footer>
        <button type="button" on.click={on.close()}>"Cancel"</button>
        <button class="primary">"Sign"</button>
      </footer>
    </form>
  </dialog.AlertDialog>
}

view StampMark(stamp: Stamp) {
  <p class="stamp" class.void={not stamp.counts}>
    <strong>{stamp.signer}</strong>
    <small>
      if stamp.counts {
        "Signed {locale.moment_date(stamp.signed_at)}"
      } else {
        "No longer qualified"
      }
    </small>
  </p>
}

view Candidates(slot: Slot) {
  if slot.candidates.is_empty() {
    <p class="candidates danger">"Uncovered, and nobody can sign. Ask the workshop leader."</p>
  } else {
    <p class="candidates">
      "Uncovered. "
      <strong>{locale.list(slot.candidates, :disjunction)}</strong>
      " could sign."
    </p>
  }
}
