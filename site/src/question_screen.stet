// One question, and its advice with what's checked first.
import calls
import icons { Icon }
import locale
import router
import widgets/dialog
import ../../share/lists { rows_at_a_time }
import ../../src/cards { Card }
import ../../src/questions
import ../../src/repair_lists { OnAdvice }
import ../../src/thread { Thread }
import ./advice_card { AdviceCard, AdviceRepairs }
import ./advice_forms { NewAdviceForm }
import ./ask_screen { QuestionEditor }
import ./layout { Shell }
import ./photo_strip { PhotoStrip }

view QuestionScreen(id: Text, edit limit: Size = rows_at_a_time) at "/questions/{id}" in Shell {
  live shown = await Server.thread.get(id)
  live problem = @shown.problem

  // This isn't awaited, so that no number of repairs keeps a checker from objecting.
  live latest_repairs = Server.repair_lists.on_question(id, @limit)
  live repairs = calls.keep_previous(@latest_repairs)
  var is_editing = false

  <title>{@problem.title}</title>
  <div class="reading stack">
    <p class="print-only alert">
      "This is how things stood on {locale.date(@shown.as_of)}. Advice can lose its check, so look at the board again before you start."
    </p>
    <hgroup>
      <h1>{@problem.title}</h1>
      <p>"{@problem.glider} · asked by {@shown.asker} on {locale.moment_date(@shown.asked_at)}"</p>
    </hgroup>
    if @shown.is_closed {
      <p class="alert">"This question is closed, and takes no more advice."</p>
    }
    if @is_editing {
      <QuestionEditor id={id} problem={@problem} on.close={@is_editing = false}/>
    }
    <p class="written" class.print-only={@is_editing}>{@problem.description}</p>
    <PhotoStrip shown={@shown}/>
    if not @is_editing { <Toolbar shown={@shown} on.edit={@is_editing = true}/> }
    <AdviceList
      cards={@shown.cards}
      followed={@shown.followed}
      repairs={@repairs.value else []}
      have_repairs_failed={@latest_repairs.failure is not none}
      on.more_repairs={@limit += rows_at_a_time}
    />
    if @shown.allowed.has(:answer) { <NewAdviceForm question_id={id} problem={@problem}/> }
  </div>
}

view Toolbar(shown: Thread, on.edit) {
  live decision = calls.deciding_on(shown.problem)

  action delete() {
    skip if running

    if await dialog.confirm("Delete this question?", accept: "Delete", is_destructive: true) {
      await Server.questions.delete(shown.id, @decision.seen)
      router.replace("/")
    }
  }

  <div class="toolbar row no-print">
    <button class="small" on.click={Window.print()}><Icon name={icons.printer}/>"Print"</button>
    if shown.allowed.has(:reword) {
      <button class="small" on.click={on.edit()}><Icon name={icons.pencil}/>"Edit question"</button>
    }
    if shown.allowed.has(:close) {
      <button
        class="small"
        on.click={await Server.questions.set_closed(shown.id, not shown.is_closed)}
      >
        <Icon name={icons.archive}/>
        if shown.is_closed { "Reopen question" } else { "Close question" }
      </button>
    }
    if shown.allowed.has(:delete) {
      <button class="small" on.click={delete()}>
        <Icon name={icons.trash_2}/>"Delete question"
      </button>
    }
  </div>
}

// This is one loop, so that a card keeps an open form when someone's signature moves it.
view AdviceList(
  cards: List<Card>,
  followed: List<Text>,
  repairs: List<OnAdvice>,
  have_repairs_failed: Bool,
  on.more_repairs,
) {
  live checked_count = cards.count(card => card.standing is :checked)

  if cards.is_empty() { <p class="empty">"Nobody has given any advice yet."</p> }
  for i, card in cards {
    if i == 0 and @checked_count > 0 { <h2>"Checked advice"</h2> }
    if i == @checked_count {
      <hgroup>
        <h2>"Provisional advice"</h2>
        <p>"This hasn't been cleared by the checkers, so don't start a repair on it."</p>
      </hgroup>
    }
    <AdviceCard card={card} opposed={cards.filter(other => card.warns_of.has(other.id))}>
      if followed.has(card.id) {
        <AdviceRepairs
          lines={copy repairs.first_where(it => it.advice_id == card.id)?.lines}
          has_failed={have_repairs_failed}
          on.more={on.more_repairs()}
        />
      }
    </AdviceCard>
  }
}
