# Notes
There are no open questions for the owner.

## Rules that always hold

### Who may see and do what
- A **visitor** who isn't signed in sees nothing of the board.
- A **member** reads every question, reply and history. They ask, reply, bookmark, confirm and challenge.
- A question's **asker** accepts a reply to it, or replaces its answer, except while that's challenged.
- A **moderator** can accept a reply to any question. Only moderators settle challenges, retire answers, and see email addresses and the lists in Moderation. They can also edit or delete any question, delete any reply but the present answer, and invite or disable members.
- An **admin** is a moderator who also gives out roles.
- Nobody asks, replies, confirms, challenges or sets an end date in someone else's name, or rewrites someone else's reply. A question keeps its asker, and a reply its author.
- Nobody sees who has bookmarked what, but only how many have. Each person counts once, and only they can add or remove their bookmark.
- Nobody joins uninvited from an address with a + before its @, or is mailed a code to. Such an address can be invited, and an account that has one works like any other.
- Disabling someone, or lowering their role, withdraws their unused invitations for good. Those leave People and free their addresses, and people who have joined stay. An invitation's sender is whoever sent it last, and one from before senders were saved has none.

### Accepting and confirming
- An answer is fresh exactly when it's unchallenged, its latest lifespan hasn't run out, and it has no end date that has come.
- Every newly accepted answer starts fresh, at one month and with no end date, even one that replaces a challenged answer.
- Only a stale answer can be confirmed, and never by its author, so two people confirming at once extend it only once. Each confirmation doubles the lifespan, up to a year, counted from that confirmation.
- A replaced or retired answer stays among the replies, marked "Former answer". Only a moderator who didn't write it can bring it back.
- Nobody accepts a reply of their own that repeats the question's answer or one of its former answers.
- An answer is marked "Not checked by a coworker" exactly when its author accepted it and nobody has confirmed it since.
- An author can edit or delete their reply until it's accepted. Its words then never change, since people have vouched for them, and only a moderator can delete it, once it's no longer the answer.

### Challenges
- Only a fresh or stale answer can be challenged, so it has one challenge at a time, which is dated by the server's clock. That reopens its question, and nobody can confirm it until the challenge is over.
- Only its challenger can withdraw a challenge, which has the same effect as keeping the answer. Otherwise a moderator settles it, by keeping the answer, keeping and confirming it, accepting another reply in its place, or retiring it.
- "Keep and confirm" is a keeping and then a confirmation, each under its own rules and with its own entry in the history, in that order. It's saved whole or not at all, and at most once. So it's offered and allowed just to a moderator who didn't write the answer, when keeping it would leave it stale. They're then told how long it's fresh for, and otherwise why it isn't offered.
- An answer is only retired to settle a challenge, or once it has ended. That leaves its question open.
- No challenge, withdrawal, keeping or end date changes an answer's lifespan, when that began, or who last vouched for it. So a lifespan keeps running during a challenge, and an answer that's kept is whatever its dates then make it.

### End dates
- An answer has at most one end date, the first day on which it no longer holds. It comes when that day begins in the setter's time zone, which has to be in the future and at most 3,650 days away.
- The answer's author, its asker or a moderator sets one. Whoever set it last, or a moderator, moves or removes it. While the answer is challenged, or once the date has come, only a moderator does any of those.
- An unchallenged answer whose date has come is Ended, and is never confirmed or challenged. A challenged one stays Reopened until the challenge is over.
- Confirming, challenging, withdrawing and keeping leave the date as it is.

### Rewording and history
- To reword a question is to change its title or details. An asker can edit their question while it has no answer, but under someone else's reply they can only change its topics, and are told to clarify in a reply. A moderator can always reword it. If it has any reply, that goes in its history once, with who did it, when, and the earlier title and details.
- No edit of a question changes its answer, its shelf life or a challenge.
- Every change to an answer goes in its question's history once, with who did it, when, to whose reply, and any new end date. Nothing else goes there but those rewordings. A history is never rewritten, and goes only when its question is deleted.
- Someone who isn't a moderator makes at most 20 entries in one question's history by withdrawing challenges and by setting, moving or removing end dates. Those are counted over all of its answers, and include any that they made as a moderator. Someone who has used them is told so in place of the buttons, and can still challenge.

### What's saved and shown
- Every reply, answer, history entry and bookmark belongs to a question that exists, so deleting a question deletes them too.
- A new or changed title, reply, challenge or name has something besides white space, control characters and Unicode's default-ignorable characters. Otherwise it's refused as an empty one is. One that's already saved still opens, and an edit may leave it as it is.
- Moderation lists each challenged, ended or stale answer once, and no other. The oldest challenge is first, and so is the earliest end date. The stale answers have the most bookmarked first, and in a tie the one that has been stale for longer.
- No screen or list drops a character of an answer, apart from spacing, marks that really do set off code, a code block's label in a list, and the end of a long answer that a list visibly cuts short.
- Whatever one member posts within the limits, a question opens within a few seconds, and deleting a reply from it is as quick.
- A question only gets topics that someone typed or chose.
- A symbol standing alone doesn't change what a search for words finds.

## Other rules that a user would notice

### Answers
- The best-before date and the days left go by the end date or the lifespan's end, whichever comes first. A reopened answer's stamp says when it was challenged, and an ended one's has its end date, even if it went stale before that.
- An asker or a moderator may accept their own reply, so that whoever looks after a fact can correct it alone. That earns a month.
- "Not checked by a coworker" shows on the question's screen, the list of questions, "For you" and "Asked before?", whatever the answer's status. The moderators' lists don't have it.
- The same person may confirm an answer each time that it goes stale.
- An answer's own author may challenge it. A moderator may settle their own challenge, or one to their own answer.
- A reopened or ended answer's question is listed under Open, and still shows that answer.
- An ended answer can be replaced under the usual rules, or retired. If a moderator moves or removes its date, it's fresh or stale by its lifespan.
- Saving the date that an answer already has changes nothing, not even who set it. Nor does removing a date that isn't there. A device whose time zone the server doesn't know can't set one.
- Accepting, confirming, challenging, withdrawing, settling, retiring and changing an end date are refused if the question's title or details, the answer or its end date have changed since the person saw them. They can then read it and press again.

### Questions and people
- A title has up to 150 characters, details and replies up to 5,000, and a challenge up to 1,000. Each person can have up to 100 replies to one question.
- A question has up to three topics of up to 24 characters, which are saved in lower case. In Topics, Enter takes what was typed, unless the arrows have moved to a suggestion. What was typed heads the suggestions, as Add “it”.
- An asker can delete their question while it has no replies. Any deletion is refused if the question, a reply or the history has changed since the person saw it.
- A half-written question or edit of one stays on the device for that account, even after signing out, until it's sent or canceled.
- The history says "their own reply" of someone who accepted theirs, and doesn't quote the title if only the details were reworded. Older entries didn't save which it was, so those go by the next title that's known.
- A bookmark is on a question, so it carries over to a replacement answer.
- "For you" lists your challenged answers, the ended answers that you wrote or asked for, your open questions that have a reply to accept other than a former answer, and the stale answers that you bookmarked or asked for and may confirm. Nothing is mailed about those.
- The number beside Moderation counts the challenged answers and the ended ones.
- People are shown by the name that they joined with, which needn't be unique. The first admin's is "Admin".

### Formatting and searching
- Outside a code block, a run of backticks marks code only if a run of the same length closes it on the same line. Every other backtick is shown as typed, on the question's screen and in the lists. Two that are meant literally on one line still pair up, unless they're inside a longer run, as in ``` ``a`b`c`` ```.
- A code block runs to the end of its text if it isn't closed, and one with nothing in it is shown as typed. Any one word after its opening fence, with or without a space, is its label, even if it names no language. The question's screen shows the label above the code, and the lists leave it out.
- Too much formatting is shown more plainly, with all of its words. Each link or bit of inline code weighs 1, and each code block 12, plus 1 for each of its characters. If one person's replies to a question weigh over 20,000 in all, those of them that weigh over 200 without counting characters are shown as typed, marks and all. If the rest still weigh over 20,000, their code loses its colors. So a reply with ten code blocks, ten links and twenty bits of code always keeps them, though it may lose its colors if its author floods the question. The same limit applies to one person's challenges in Moderation, and to all of a history's earlier details together. People with the same name share it.
- A search needs every word, in the title, details, topics or accepted answer. It doesn't read other replies, and ignores all after the first 600 bytes typed, which counts any spaces and symbols. One with no letter or digit, such as €, looks in the same places for exactly what was typed, trimmed, so an empty one lists everything. Matches in the title come first, and otherwise the newest questions do.
- A search for words ignores the symbols and emoji beside them. A + or # counts only at the end of a word, straight after a letter, as in C++ and C#. So `printer+wifi` looks for both words and `1234#` for 1234, while `C++17` looks for c and 17, and `printer+` needs its +.

### Limits that the owner has accepted
- A copy with one character changed, even an invisible one, counts as a correction. So an asker or a moderator can renew their own answer each month, and an asker can bring back a retired one. A moderator can also delete a former answer and post it again. The history shows each acceptance, and the answer is marked.
- A coworker is anyone who can reach the server and confirm an address, unless WORK_DOMAIN limits that. An alias with no + can't be told from a coworker, so its owner counts as two people.
- Questions have no quota. A script could slow everyone's searches or fill the server, and its questions would have to be deleted one by one. With a few accounts it could make a question slow to open, and with over 100 too large.
- A first reply is posted even if its question was reworded while it was being typed. The writer's screen follows, but the history has no entry.
- Raising an invitee's role doesn't count as sending the invitation. If Ada makes Mo's invitee an admin and is then disabled, the link still makes an admin.
- Moderators and admins have no quotas, so a script of theirs can do harm. With 400,000 unused invitations, People won't load and their sender can't be disabled or demoted, though 60,000 are withdrawn in 2 seconds. After 10,000 of the longest rewordings a question won't open, though it does after 6,000.
- Everyone sees an end date as it was typed. If Bo in New York sets 6 April, Los Angeles reads "6 April" too, though the answer ends there at 9 pm on the 5th. Saving 6 April again from there changes nothing.
- An ended answer isn't in "For you" for someone who only bookmarked it, so a stale one leaves their list on the day that it ends.
- There's no limit on how many answers a member may challenge. One could reopen them all, and a moderator would have to settle them one by one.
- A ruling can land on a challenge that has just replaced the one that the moderator read, if their screen has already followed the change.
- An answer that a moderator ended can be fresh again with no moderator, if its author posts it again and the asker accepts it.
- Once her own answer is retired, an asker who wrote every reply can reword the question with no entry, which leaves a coworker's confirmation under other words.
- A link takes in a dash, a full-width bracket or `**` that touches its end, and any words that touch those, so it leads to the wrong address.
- Indenting doesn't make a code block, and a text's first line loses its indent. Nor do four backticks, or three with several words after them, which are shown as typed.
- "Asked before?" can miss an identical title, if four newer ones share its keywords. It doesn't match part of a title that has no spaces, as in Chinese.
- A search for `wifi` doesn't find "Wi-Fi", nor `1000` "£1,000".
- A disabled person's bookmarks still count, in the ranking too.
- Nobody can change a name after joining. One that ends in U+202E turns its owner's history entries backward, and a very long one makes a phone's screen scroll sideways.
- Moderation and "For you" draw all of their challenges and bookmarks, so thousands take several seconds.
- For up to 2 minutes after the server's clock jumps, the message after a confirmation can overlook an end date. What's saved is right.
- The server starts with a WORK_DOMAIN that's empty, has an @ or lists two domains, and coworkers then can't join uninvited.
