// The story of one piece of advice: each version, signature and objection.
import icons { Icon }
import locale
import extra/diff_view
import extra/prose_diff { Paragraph }
import widgets/dialog
import ../../src/cards { Card }
import ../../src/history { Entry }
import ../../src/records { Content, Deed }

pub view HistorySheet(card: Card, on.close) {
  live entries = Server.history.entries(card.id)

  <dialog.Sheet side={:right} class="history" aria-label="History" on.close={on.close()}>
    <header class="row">
      <h2>"History of {card.author}'s advice"</h2>
      <button class="ghost icon end" aria-label="Close" on.click={on.close()}>
        <Icon name={icons.x}/>
      </button>
    </header>
    <ol class="timeline">
      for entry in @entries else [] {
        <li>
          <p class="deed"><strong>{entry.actor}</strong>" {summary(entry.deed)}"</p>
          <small class="muted">"{locale.date_time(entry.at)} · version {entry.version}"</small>
          <Particulars entry={entry}/>
        </li>
      }
    </ol>
  </dialog.Sheet>
}

fn summary(deed: Deed) -> Text {
  match deed {
    :gave(_) => "gave this advice"
    :edited(_, 0) => "edited it"
    :edited(_, cleared) => "edited it, which cleared {cleared.with_noun("signature", "signatures")}"
    :signed(trade) => "signed for {trade.word()}"
    :took_back(trade) => "took back their signature for {trade.word()}"
    :objected(trade, _, 0) => "objected, as a checker of {trade.word()}"
    :objected(trade, _, _) => "objected, as a checker of {trade.word()}, which undid their signing"
    :lifted(_) => "lifted their objection"
    :set_aside(_, _) => "set an objection aside"
    :withdrew => "withdrew it"
  }
}

view Particulars(entry: Entry) {
  match entry.deed {
    :gave(content) => <blockquote class="written">{in_full(content)}</blockquote>
    :edited(content, _) => <diff_view.Prose
      before={entry.earlier.map(earlier => paragraphs(earlier)) else []}
      after={paragraphs(content)}
      whole_text={true}
    />
    :objected(_, reason, _) | :lifted(reason) => <blockquote class="written">{reason}</blockquote>
    :set_aside(reason, because) => {
      <blockquote class="written">{reason}</blockquote>
      <p class="written">"Their reason: {because}"</p>
    }
    else => {}
  }
}

fn paragraphs(content: Content) -> List<Paragraph> { prose_diff.from_text(in_full(content)) }

// The trades and the source are signed for too, so a change to them has to show.
fn in_full(content: Content) -> Text {
  trades = content.trades.map(trade => trade.word()).join(", ")
  source = if content.source.is_blank() { "" } else { "\nSource: {content.source}" }
  "{content.text}\nTrades: {trades}{source}"
}
