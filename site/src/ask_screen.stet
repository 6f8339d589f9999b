// The form for a new question.
import drafts
import editing { Draft }
import router
import ../../src/board
import ../../src/questions { Wording }
import ../../src/summaries { Summary }
import ./freshness { StatusBadge, UncheckedBadge }
import ./layout { Shell }
import ./question_fields { QuestionFields }

view AskScreen() at "/ask" in Shell {
  var draft = Draft<Wording>.blank()

  <title>"Ask a question · Shelf Life"</title>
  <h1>"Ask a question"</h1>
  <div class="with-aside">
    <form
      edits={edit @draft}
      key={1}
      on.submit={
        id = await Server.questions.ask(form)
        router.push("/questions/{id}")
      }
    >
      <QuestionFields wording={edit @draft}/>
      <drafts.Autosave name="new question"/>
      <footer><button class="primary">"Post question"</button></footer>
    </form>
    <aside class="stack"><SimilarQuestions title={@draft.title.text()}/></aside>
  </div>
}

view SimilarQuestions(title: Str) {
  var similar = List<Summary>()

  // This waits for a pause in the typing, and keeps the last suggestions up meanwhile.
  task suggest {
    restart on title

    await sleep(300ms)

    // Suggestions are only a help, so a failure to get them isn't worth a notice.
    @similar = await Server.board.similar(title) catch _ { return }
  }

  <h2>"Asked before?"</h2>
  if @similar.is_empty() {
    <p class="muted">"If any questions are like yours, they'll show here as you type."</p>
  }
  for summary in @similar {
    <div class="stack similar">
      <a href="/questions/{summary.id}">{summary.title}</a>
      if summary.answer is some(answer) { <p class="muted">{answer.excerpt}</p> }
      <div class="row">
        <StatusBadge status={summary.status}/>
        if summary.answer?.is_unchecked == true { <UncheckedBadge/> }
      </div>
    </div>
  }
}
