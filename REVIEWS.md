# Reviews

## 8 January 2027, of 64047f4
I found three bugs, all in how text is shown or searched, and none in the rules on shelf life, in "Keep and confirm" or in what's saved.

### Bugs, worst first
1. **The lists drop a backtick that's part of an answer, and so show a wrong answer.**
   - Input: accept the reply ``The wifi password is k7`Qp2``.
   - Right answer: the same words in the lists as on the question's screen, which keeps the backtick. Alone, it marks no code.
   - What happened: the list of questions, "For you" and "Asked before?" have `The wifi password is k7Qp2`. It's marked Fresh and looks whole, so a reader has no reason to open it. Likewise ``Press Ctrl+` to open the terminal.`` is listed as `Press Ctrl+ to open the terminal.`
2. **A search finds nothing if it has a +, a # or some emoji beside its words.**
   - Input: ask "How do I get the printer on the wifi?" and accept "Dial 1234 for IT." Search for `printer + wifi`, `1234#` or `printer 🖨️` (U+1F5A8 U+FE0F).
   - Right answer: that question, since NOTES.md says that a search "ignores symbols beside words". `printer & wifi`, `1234*` and `printer 📠` all find it. Keeping the signs in C++ and C# is deliberate, but a + by itself and an emoji belong to no word.
   - What happened: none of the three finds anything. Nor do `+printer +wifi` and `printer ❤️`.
3. **A space before a code block's language turns the answer inside out.**
   - Input: accept this reply, which is ordinary Markdown.
     ````
     Run:
     ``` sh
     make clean
     ```
     Then see https://example.com/help
     ````
   - Right answer: `make clean` as code, and the last line as prose with a link, as when there's no space before `sh`.
   - What happened: the command is prose, under a stray `` ` sh``. The last line is in a code box with the Copy button, and isn't linked. Once it's accepted, its author can't edit it.

### For the owner to decide
I saw each of these. The first four aren't in NOTES.md's accepted limits.
- **A ruling can land on a challenge that the moderator hasn't read.** Mo has Cy's challenge on his screen. Cy withdraws it, and 5 seconds later Ann challenges with "It's 50p now". Her words appear where Cy's were, and "Keep and confirm" works at the first press, even at once. "Keep the answer" does too, if the answer itself was replaced and then challenged. He's stopped and told to check if both changes reach his screen together, or his tab was hidden. Should he always be?
- **A coworker's confirmation can be left under another question.** Ann accepts her own "Yes" to "Can I park in bay 1?", Bo confirms it, and it's later challenged and retired. As the only reply is hers, she can reword the question to "Can I expense a yacht?" Its history still says "bo confirmed it for 2 months", with no rewording.
- **An answer that a moderator ended can be made fresh with no moderator.** Mo ends Bo's "45p". Bo posts "45p" again and Ann, who asked, accepts it. It's fresh for a month with no end date and no mark.
- **Two backticks pair up across paragraphs.** A reply with ``Ctrl+` `` in each of two paragraphs loses both on the question's screen, and the words between them are shown as code.
- **"Keep and confirm" isn't offered while a lifespan is still running** (the open question in NOTES.md). If Mo checks and keeps an answer on its 29th day, its readers are asked to check it again the next day.
- **Without WORK_DOMAIN, a stranger can join and read the board,** as README.md warns. It's unset by default.
- **The accepted limits that I tried work as NOTES.md says,** though two go further than its examples. The one changed character can be a zero-width space, so a copy that looks exactly the same renews one's own answer. And a date set in Auckland shows "Ended Apr 6" in UTC at 1 pm on 5 April. The others were a first reply to a question that's just been reworded, an invitee raised to admin by someone who's then disabled, an ended answer leaving a bookmarker's "For you", and one member challenging 30 answers.

### What I tried
- On the built server: a stranger's calls, calls from another site, 16 challenges at once, 16 keepings and withdrawals at once, a kill amid 4,000 questions (none that was acknowledged was lost), a journal cut short (it refuses to start), the edges of end dates and page numbers, and odd text of up to 5,000 characters.
- In scenes: double presses, a moderator demoted with a screen open, an answer going stale under a half-written challenge, drafts on two questions, eight time zones, 14 odd addresses, joining when invited, inviting an existing admin, topics with signs in them, bad addresses of screens, and 300 random steps in Chromium.
- The rulings' buttons fit at 320 px. A 53-letter name with no space makes a question's screen scroll sideways there.
- Just after the clock has jumped two days, the message can say "for 2 months" when the end date is now sooner. It's right again within 2 minutes, and what's saved is right.
- I didn't repeat the floods of invitations, rewordings and questions in NOTES.md, or open an earlier release's data.
