// The dialog that starts a repair on checked advice.
import calls { Seen }
import widgets/dialog
import widgets/toasts
import ../../src/advice { Version }
import ../../src/cards { Card }
import ../../src/repairs
import ./layout { Field }
import ./objection_views { Warnings }

// This isn't from a decision. An edit from before the press needn't stop them, since the button is
// only there once the new words have been signed for.
pub fn seen_on(card: Card) -> Seen<Version> {
  // allow(unchecked-edit): this is kept at the press, so a refresh can't change it.
  Seen.of(card.version)
}

// `opposed` is the other advice that the card warns of.
pub view StartDialog(card: Card, opposed: List<Card>, seen: Seen<Version>, on.close) {
  <dialog.Dialog aria-label="Start a repair on this advice" on.close={on.close()}>
    <form
      on.submit={
        _ = await Server.repairs.start(seen, form)
        toasts.show("The repair is on the aircraft's record.", kind: :success)
        on.close()
      }
    >
      // The focus starts above any warnings, or a small screen would scroll past them.
      <hgroup>
        <h2 tabindex="-1" autofocus>"Start a repair on {card.author}'s advice"</h2>
        <p>
          "The aircraft's record will keep these words and signatures for good, and you'll be told if the advice fails."
        </p>
      </hgroup>
      <Warnings opposed={opposed}/>
      <Field
        label="Registration"
        name="registration"
        placeholder="D-1234"
        required
        autocapitalize="characters"
      />
      <footer>
        <button type="button" on.click={on.close()}>"Cancel"</button>
        <button class="primary">"Start repair"</button>
      </footer>
    </form>
  </dialog.Dialog>
}
