// Lets a moderator retire an answer that's challenged or ended.
import calls
import widgets/dialog
import ../../src/answers { Version }
import ../../src/moderation

pub view RetireButton(version: Version) {
  live decision = calls.deciding_on(version)

  fn retire() {
    detail = "The question will be open until another reply is accepted."
    if await dialog.confirm(
      "Retire this answer?",
      detail: detail,
      accept: "Retire",
      is_destructive: true,
    ) {
      await Server.moderation.settle(@decision.seen, :retire)
    }
  }

  <button on.click={await retire()}>"Retire the answer"</button>
}
