// One question, and its advice with what's checked first.
import locale
import ../../src/cards { Card }
import ../../src/thread
import ./advice_card { AdviceCard }
import ./advice_forms { NewAdviceForm }
import ./layout { Shell }

view QuestionScreen(id: Text) at "/questions/{id}" in Shell {
  live shown = await Server.thread.get(id)
  live problem = @shown.problem

  <title>{@problem.title}</title>
  <div class="thread stack">
    <hgroup>
      <h1>{@problem.title}</h1>
      <p>"{@problem.glider} · asked by {@shown.asker} on {locale.moment_date(@shown.asked_at)}"</p>
    </hgroup>
    <p class="written">{@problem.description}</p>
    <AdviceList cards={@shown.cards}/>
    <NewAdviceForm question_id={id} problem={@problem}/>
  </div>
}

// This is one loop, so that a card keeps an open form when someone's signature moves it.
view AdviceList(cards: List<Card>) {
  live checked_count = cards.count(card => card.standing is :checked)

  if cards.is_empty() { <p class="empty">"Nobody has given any advice yet."</p> }
  for i, card in cards {
    if i == 0 and @checked_count > 0 { <h2>"Checked advice"</h2> }
    if i == @checked_count {
      <hgroup>
        <h2>"Provisional advice"</h2>
        <p>"This hasn't been cleared by the checkers, so don't start a repair on it."</p>
      </hgroup>
    }
    <AdviceCard card={card}/>
  }
}
