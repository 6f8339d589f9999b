// What needs this person, and the questions that they've bookmarked, asked or answered.
import widgets/tabs
import ../../src/for_you { Need, Shelf }
import ./layout { Shell }
import ./question_list { QuestionList }

view ForYouScreen(edit shelf: Shelf = :bookmarked) at "/for-you" in Shell {
  live to_do = await Server.for_you.to_do()
  live on_shelf = await Server.for_you.shelf(@shelf)

  <title>"For you · Shelf Life"</title>
  <header>
    <hgroup>
      <h1>"For you"</h1>
      if @to_do.is_empty() { <p>"Nothing needs you right now."</p> }
    </hgroup>
  </header>
  for group in @to_do key group.need {
    <section class="to-do">
      <h2>{heading(group.need)}</h2>
      <QuestionList summaries={group.summaries}/>
    </section>
  }
  <section>
    <h2>"Your shelves"</h2>
    <div class="shelves">
      <tabs.Tabs
        id="shelves"
        aria-label="Shelves"
        items={Shelf.all}
        selected={@shelf}
        on.select={@shelf = value}
      >
        view label(tab) { {shelf_label(tab)} }
      </tabs.Tabs>
      <tabs.Panel id="shelves">
        if @on_shelf.is_empty() {
          <p class="empty">{why_empty(@shelf)}</p>
        } else {
          <QuestionList summaries={@on_shelf}/>
        }
      </tabs.Panel>
    </div>
  </section>
}

table heading(need: Need) -> Str {
  :update_answer  => "Your answer was challenged"
  :replace_answer => "This has ended. What's the answer now?"
  :choose_reply   => "Did one of the replies work?"
  :check_answer   => "Is this still right?"
}

table shelf_label(shelf: Shelf) -> Str {
  :bookmarked => "Bookmarked"
  :asked      => "Asked"
  :answered   => "Answered"
}

table why_empty(shelf: Shelf) -> Str {
  :bookmarked => "Bookmark the answers that you rely on, and you'll see here when one goes stale."
  :asked      => "You haven't asked anything yet."
  :answered   => "When a reply of yours is accepted, it will show here."
}
