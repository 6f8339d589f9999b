// The form for a new question.
import editing { Draft }
import router
import ../../src/questions { Wording }
import ./layout { Shell }
import ./question_fields { QuestionFields }

view AskScreen() at "/ask" in Shell {
  var draft = Draft<Wording>.blank()

  <title>"Ask a question · Shelf Life"</title>
  <h1>"Ask a question"</h1>
  <form
    edits={edit @draft}
    key={1}
    on.submit={
      id = await Server.questions.ask(form)
      router.push("/questions/{id}")
    }
  >
    <QuestionFields wording={edit @draft}/>
    <footer><button class="primary">"Post question"</button></footer>
  </form>
}
