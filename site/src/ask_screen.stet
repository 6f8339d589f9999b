// The form for a new question.
import router
import ../../src/questions
import ./layout { Field, Shell }

view AskScreen() at "/ask" in Shell {
  <title>"Ask a question · Shelf Life"</title>
  <h1>"Ask a question"</h1>
  <form
    on.submit={
      id = await Server.questions.ask(form)
      router.push("/questions/{id}")
    }
  >
    <Field label="Question" name="title" required autofocus autocomplete="off"/>
    <label>"Details" <textarea name="details"></textarea></label>
    <footer><button class="primary">"Post question"</button></footer>
  </form>
}
