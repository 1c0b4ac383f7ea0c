// The forms that ask a question and reword it.
import drafts
import editing { Draft }
import router
import ../../src/questions
import ../../src/records { Problem }
import ./layout { Field, Shell }

view AskScreen() at "/questions/new" in Shell {
  var draft = Draft<Problem>.blank()

  <title>"Ask a question"</title>
  <div class="reading stack">
    <hgroup>
      <h1>"Ask a question"</h1>
      <p>"Once it's posted you can add photos, and reword it until the first advice comes in."</p>
    </hgroup>
    <form
      class="card"
      edits={edit @draft}
      key={1}
      on.submit={
        id = await Server.questions.ask(form)
        form.reset()
        router.replace("/questions/{id}")
      }
    >
      <ProblemFields problem={edit @draft}/>
      <drafts.Autosave name="new question"/>
      <footer><button class="primary">"Post question"</button></footer>
    </form>
  </div>
}

pub view QuestionEditor(id: Text, problem: Problem, on.close) {
  var draft = Draft.of(problem)

  <form
    class="card editor no-print"
    edits={edit @draft}
    key={id}
    on.submit={
      await Server.questions.reword(id, form)
      on.close()
    }
  >
    <ProblemFields problem={edit @draft}/>
    <footer>
      <button type="button" on.click={on.close()}>"Cancel"</button>
      <button class="primary">"Save"</button>
    </footer>
  </form>
}

view ProblemFields(edit problem: Draft<Problem>) {
  <Field
    label="Question"
    value={edit @problem.title}
    placeholder="How do I repair a cracked rib near the aileron?"
    required
  />
  <Field label="Glider" value={edit @problem.glider} placeholder="Ka 8b, D-5727" required/>
  <div>
    <label>
      "What's damaged?"
      <textarea
        value={edit @problem.description}
        placeholder="Where it is, how big it is, how it happened, and what you've opened up so far."
        required
      ></textarea>
    </label>
  </div>
}
