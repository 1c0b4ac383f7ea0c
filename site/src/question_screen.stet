// One question.
import locale
import ../../src/thread
import ./layout { Shell }

view QuestionScreen(id: Text) at "/questions/{id}" in Shell {
  live shown = await Server.thread.get(id)
  live problem = @shown.problem

  <title>{@problem.title}</title>
  <header>
    <hgroup>
      <h1>{@problem.title}</h1>
      <p>"{@problem.glider} · asked by {@shown.asker} on {locale.moment_date(@shown.asked_at)}"</p>
    </hgroup>
  </header>
  <p class="written">{@problem.description}</p>
}
