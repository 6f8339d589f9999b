# Reviews

## 8 January 2027, of 64047f4
I found three bugs, all in how text is shown or searched, and none in the rules on shelf life, in "Keep and confirm" or in what's saved.

### Bugs, worst first
1. **The lists drop a backtick that's part of an answer, and so show a wrong answer.**
   - Input: accept the reply ``The wifi password is k7`Qp2``.
   - Right answer: the same words in the lists as on the question's screen, which keeps the backtick. Alone, it marks no code.
   - What happened: the list of questions, "For you" and "Asked before?" have `The wifi password is k7Qp2`. It's marked Fresh and looks whole, so a reader has no reason to open it. Likewise ``Press Ctrl+` to open the terminal.`` is listed as `Press Ctrl+ to open the terminal.`
2. **A search finds nothing if it has a +, a # or some emoji beside its words.**
   - Input: ask "How do I get the printer on the wifi?" and accept "Dial 1234 for IT." Search for `printer + wifi`, `1234#` or `printer 🖨️` (U+1F5A8 U+FE0F).
   - Right answer: that question, since NOTES.md says that a search "ignores symbols beside words". `printer & wifi`, `1234*` and `printer 📠` all find it. Keeping the signs in C++ and C# is deliberate, but a + by itself and an emoji belong to no word.
   - What happened: none of the three finds anything. Nor do `+printer +wifi` and `printer ❤️`.
3. **A space before a code block's language turns the answer inside out.**
   - Input: accept this reply, which is ordinary Markdown.
     ````
     Run:
     ``` sh
     make clean
     ```
     Then see https://example.com/help
     ````
   - Right answer: `make clean` as code, and the last line as prose with a link, as when there's no space before `sh`.
   - What happened: the command is prose, under a stray `` ` sh``. The last line is in a code box with the Copy button, and isn't linked. Once it's accepted, its author can't edit it.

### For the owner to decide
I saw each of these. The first four aren't in NOTES.md's accepted limits.
- **A ruling can land on a challenge that the moderator hasn't read.** Mo has Cy's challenge on his screen. Cy withdraws it, and 5 seconds later Ann challenges with "It's 50p now". Her words appear where Cy's were, and "Keep and confirm" works at the first press, even at once. "Keep the answer" does too, if the answer itself was replaced and then challenged. He's stopped and told to check if both changes reach his screen together, or his tab was hidden. Should he always be?
- **A coworker's confirmation can be left under another question.** Ann accepts her own "Yes" to "Can I park in bay 1?", Bo confirms it, and it's later challenged and retired. As the only reply is hers, she can reword the question to "Can I expense a yacht?" Its history still says "bo confirmed it for 2 months", with no rewording.
- **An answer that a moderator ended can be made fresh with no moderator.** Mo ends Bo's "45p". Bo posts "45p" again and Ann, who asked, accepts it. It's fresh for a month with no end date and no mark.
- **Two backticks pair up across paragraphs.** A reply with ``Ctrl+` `` in each of two paragraphs loses both on the question's screen, and the words between them are shown as code.
- **"Keep and confirm" isn't offered while a lifespan is still running** (the open question in NOTES.md). If Mo checks and keeps an answer on its 29th day, its readers are asked to check it again the next day.
- **Without WORK_DOMAIN, a stranger can join and read the board,** as README.md warns. It's unset by default.
- **The accepted limits that I tried work as NOTES.md says,** though two go further than its examples. The one changed character can be a zero-width space, so a copy that looks exactly the same renews one's own answer. And a date set in Auckland shows "Ended Apr 6" in UTC at 1 pm on 5 April. The others were a first reply to a question that's just been reworded, an invitee raised to admin by someone who's then disabled, an ended answer leaving a bookmarker's "For you", and one member challenging 30 answers.

### What I tried
- On the built server: a stranger's calls, calls from another site, 16 challenges at once, 16 keepings and withdrawals at once, a kill amid 4,000 questions (none that was acknowledged was lost), a journal cut short (it refuses to start), the edges of end dates and page numbers, and odd text of up to 5,000 characters.
- In scenes: double presses, a moderator demoted with a screen open, an answer going stale under a half-written challenge, drafts on two questions, eight time zones, 14 odd addresses, joining when invited, inviting an existing admin, topics with signs in them, bad addresses of screens, and 300 random steps in Chromium.
- The rulings' buttons fit at 320 px. A 53-letter name with no space makes a question's screen scroll sideways there.
- Just after the clock has jumped two days, the message can say "for 2 months" when the end date is now sooner. It's right again within 2 minutes, and what's saved is right.
- I didn't repeat the floods of invitations, rewordings and questions in NOTES.md, or open an earlier release's data.

## 8 January 2027, a second review, of 72fd2ec
The code is the same, so the three bugs above are still there. I looked where that review didn't, and found three more, all on the page. I found none in the rules on shelf life, in who may do what, or in what's saved.

### Bugs, worst first
1. **One member can freeze a question's screen for minutes, for everyone.** It takes some intent, but no more than the limits allow.
   - Input: Bo posts these four lines, repeated 416 times (4,992 characters), as each of his 100 replies to an answered question. Someone then opens it in Chromium.
     ````
     ```
     a
     ```
     b
     ````
   - Right answer: it opens in seconds, as it does with 100 plain replies of that length (0.7 s). The limit of 100 is there so that one person can't do this, and NOTES.md only accepts it of someone with over 100 accounts.
   - What happened: it took 58, 59 and 155 seconds to open, in three tries. A moderator has to delete the replies from that screen, and in both tries deleting just one held it up for over 4 more minutes. With 10 such replies it opens in 6.5 s. And with 100 challenges of 83 repeats each, Moderation takes 11 s, though with 3,000 short ones it takes 3 s.
2. **Typing a topic's whole name and pressing Enter can choose another topic.**
   - Input: one question has the topic `facilities`, and another has `it`. Ask a third, type `it` in Topics, press Enter, and post it.
   - Right answer: #it, which is just what was typed, and is in use. Pressing Tab in place of Enter gives that.
   - What happened: the field takes `facilities`, and unless the asker notices, the question is filed there and isn't under #it. If nobody has used `it` yet, Enter still takes `facilities`, and the list doesn't offer what was typed.
3. **A link takes in a dash or a full-width bracket, and the words after it, so it leads to the wrong address.**
   - Input: reply `See https://example.com/help—it has the form.` or `申請は（https://example.com/help）です`.
   - Right answer: a link to `https://example.com/help`, as there is inside `( )` or before `。`.
   - What happened: they lead to `https://example.com/help—it` and `https://example.com/help）です`. A closing `」`, `！` or `**` ends up in the address too.

### For the owner to decide
I saw each of these.
- **A name can make its owner's history entries unreadable.** Eve joins as "Eve" followed by U+202E, which turns text around. Her withdrawal then reads `Eveegnellahc rieht werdhtiw`, and her challenge is backward too. Nobody can change a name once its owner has joined.
- **"Asked before?" can leave out the very same question.** Ask "Where is the printer?", and then four others with "printer" in their titles. Someone who types "Where is the printer?" is shown just those four. And a title in Chinese isn't suggested for its own first six characters, since it has no spaces.
- **Someone who has been disabled still counts among a question's bookmarks,** which is what the ranking goes by. Nobody can remove their bookmark.
- **Two other ways of writing code in Markdown are shown wrongly.** If a reply is just two lines that are each indented by four spaces, the first loses its indent and the second keeps it, so it looks nested. A block between lines of four backticks loses any lines of three inside it.
- **An invitation from before senders were saved outlives its sender,** as NOTES.md says. Mo's link from 19e66b3 still set a password after the upgrade, once he'd been disabled.
- **The server starts with a WORK_DOMAIN that is `@example.com`, two domains, or set but empty,** and then people at example.com can't join uninvited.

### What I tried
- Upgrades: data saved by 19e66b3 and by 3d0ce6f opens, with its histories, bookmarks, marks and sessions, an invisible title, and 120 replies by one person. A tab left open is told to reload, and keeps its typing. Going back to either release after new kinds of entry are saved refuses to start.
- In Chromium, on the built server: typing during a slow post or search, searching offline, a link to another question under a half-written reply, a reply accepted while it's being edited, a reply edited just before it's accepted, two challengers, two editors, being disabled with a screen open, and about 35 ways of writing links and code.
- End dates: two days in each of the 418 time zones that Chromium names. All came at the right moment.
- Accounts: a moderator inviting or withdrawing an admin's invitee, reset links after a change of password or a disabling, and restarts with ADMIN_EMAIL set to a disabled admin, a member or a new address.
- In scenes: screens that are open, hidden or offline as an end date comes, a session ending under a half-written reply (the next account isn't shown it), lost replies to asking and deleting, the clock set back 20 days, the ranking shrinking under its second page, and Thai and Persian browsers.
- Searches in Korean, Japanese, Hindi, Greek and Turkish find their words. `wifi` doesn't find "Wi-Fi", nor `1000` "£1,000", which NOTES.md doesn't promise.
- Floods: with 14,000 of the longest questions, all challenged, the server sends Moderation in 0.4 s and a search in 2.8 s. It sends a question with 6,000 of the longest rewordings in 0.8 s. "For you" has no pages, and takes 6 s to draw 3,000 bookmarks.
- I didn't repeat the flood of invitations, or use a real mail relay, a proxy, a backup or any browser but Chromium.
