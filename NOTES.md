# Notes

## Open questions for the owner
Each says what the app does until you decide otherwise.

1. **May a reply with ten code blocks lose its colors when its author floods a question?** It does once their replies there have about 20,000 characters of code in all, or less with many blocks (README.md has the sum). It keeps its boxes, Copy buttons, links and inline code. Coloring 100 long ones took 12 s or more, so opening quickly came first.
2. **Should the lists show a word after an opening fence if it names no language?** They leave out any such word, as they do `sh`, so a block that opens with three backticks and `sudo` is listed without it. Its own screen has the word above the code.

## Rules that always hold

### Who may see and do what
- A **visitor** who isn't signed in sees nothing of the board.
- A **member** reads every question, reply and history. They ask, reply, bookmark, confirm a stale answer, and challenge a fresh or stale one.
- A question's **asker** accepts a reply to it, or replaces its answer, except while that's challenged.
- A **moderator** can accept a reply to any question. Only moderators settle challenges, retire answers, and see the list of ended answers and the stale ones ranked by bookmarks. They can also edit or delete any question, delete any reply but the present answer, and invite or disable members.
- An **admin** is a moderator who also gives out roles.
- Nobody joins uninvited from an address with a + before its @, or is mailed a code to. Such an address can be invited, and an account that has one works like any other.
- No invitation works once its sender has been disabled or demoted. Its sender is whoever sent it last, and one from before senders were saved has none.
- Nobody sees who has bookmarked what, but only how many have. Only moderators see email addresses.

### Shelf life
- An answer is fresh exactly when it's unchallenged, its latest lifespan hasn't run out, and it has no end date that has come.
- Every newly accepted answer starts fresh, at one month and with no end date, even one that replaces a challenged answer.
- Each confirmation doubles the lifespan, up to a year, counted from that confirmation.
- Nobody can confirm their own answer.
- Only a moderator who didn't write it can bring back a former answer.
- Nobody accepts a reply of their own that repeats the question's answer or one of its former answers.
- Only a stale answer can be confirmed, so two people confirming at once extend it only once.
- Only a fresh or stale answer can be challenged. That reopens its question, and nobody can confirm it until the challenge is over.
- Only its challenger or a moderator ends a challenge. The challenger alone can withdraw it, which has the same effect as keeping the answer.
- Only a moderator can keep and confirm in one press. That's a keeping and then a confirmation, each under its own rules, and it's saved whole or not at all, and at most once. So it's refused for their own answer, a lifespan that's still running and an end date that has come.
- No challenge, withdrawal, keeping or end date changes an answer's lifespan, when that began, or who last vouched for it.
- A challenge is dated by the server's clock, and the moderators' queue has the oldest first.
- The ranking has every stale answer once, and no other, with the most bookmarked first.
- An answer is only retired to settle a challenge, or once it has ended.
- An answer is marked "Not checked by a coworker" exactly when its author accepted it and nobody has confirmed it since.
- A reply's words never change once it has been accepted, since people have vouched for them. Only a moderator can delete it, once it's no longer the answer.

### End dates
- An answer has at most one end date, the first day on which it no longer holds. It comes when that day begins in the setter's time zone, which has to be in the future and at most 3,650 days away.
- The answer's author, its asker or a moderator sets one. Whoever set it last, or a moderator, moves or removes it. While the answer is challenged, or once the date has come, only a moderator does any of those.
- An unchallenged answer whose date has come is Ended, and is never confirmed or challenged. A challenged one stays Reopened until the challenge is over.
- Confirming, challenging, withdrawing and keeping leave the date as it is.
- The moderators' list of ended answers has each of them once, and no other, with the earliest end date first.

### Honesty
- Nobody asks, replies, confirms, challenges or sets an end date in someone else's name, or rewrites someone else's reply. A question keeps its asker, and a reply its author.
- Every change to an answer goes in its question's history once, with who did it, when, to whose reply, and any new end date. Keeping and confirming in one press makes two entries, with the keeping first.
- Someone who isn't a moderator makes at most 20 entries in one question's history by withdrawing challenges and by setting, moving or removing end dates.
- A question's title and details never change under someone else's reply without its history saying so, truly. Only a moderator can change them then.
- A moderator's rewording of a question that has any reply goes in its history once, with who did it, when, and the earlier title and details. Nothing else goes there.
- No edit of a question changes its answer, its shelf life or a challenge.
- A new or changed title, reply, challenge or name has something besides white space, control characters and Unicode's default-ignorable characters. Otherwise it's refused as an empty one is. One that's already saved still opens, and an edit may leave it as it is.
- A history is never rewritten, and goes only when its question is deleted.
- Each person counts once among a question's bookmarks, and only they can add or remove theirs.
- Every reply, answer, history entry and bookmark belongs to a question that exists.

### Showing, filing and finding
- No screen or list drops a character of an answer, apart from spacing, marks that really do set off code, and the end of a long answer that a list visibly cuts short.
- Whatever one member posts within the limits, a question opens within a few seconds, and deleting a reply from it is as quick.
- A question only gets topics that someone typed or chose.
- A symbol standing alone doesn't change what a search for words finds.

## Other rules that a user would notice
- A month is 30 days and a year is 365, so the lifespans are 30, 60, 120, 240 and 365 days.
- The best-before date and the days left go by the end date or the lifespan's end, whichever comes first. A reopened answer's stamp says when it was challenged, and an ended one's has its end date, even if it went stale before that.
- Saving the date that an answer already has changes nothing, not even who set it. Nor does removing a date that isn't there. A device whose time zone the server doesn't know can't set one.
- An ended answer's question is listed under Open, and still shows it. It can be replaced under the usual rules, or retired. If a moderator moves or removes its date, it's fresh or stale by its lifespan.
- The 20 entries are counted over all of a question's answers, and include any made as a moderator. Someone who has used them is told so in place of the buttons, and can still challenge.
- The number beside Moderation counts the challenged answers and the ended ones.
- An asker or a moderator may accept their own reply, so that whoever looks after a fact can correct it alone. That earns a month.
- "Not checked by a coworker" shows on the question's screen, the list of questions, "For you" and "Asked before?", whatever the answer's status. The moderators' lists don't have it, and it changes nothing else.
- A moderator settles a challenge by keeping the answer, keeping and confirming it, accepting another reply in its place, or retiring it, which leaves the question open. They may settle their own challenge, or one to their own answer.
- A lifespan keeps running during a challenge, so an answer that's kept is whatever its dates then make it.
- "Keep and confirm" is offered to a moderator who didn't write the answer, if keeping it would leave it stale. They're then told how long it's fresh for, as after any confirmation. Otherwise they're told why it isn't offered.
- An answer has one challenge at a time, and its own author may make it. A reopened question is listed under Open, and still shows the challenged answer.
- The same person may confirm an answer each time that it goes stale.
- A replaced or retired answer stays among the replies, marked "Former answer".
- An author can edit or delete their reply until it's accepted. Each person can have up to 100 replies to one question.
- An asker can edit their question while it has no answer, and delete it while it has no replies. While it has someone else's reply they can only change its topics, and are told to clarify in a reply.
- Accepting, confirming, challenging, withdrawing, settling, retiring and changing an end date are refused if the question's title or details, the answer or its end date have changed since the person saw them. They can then read it and press again.
- Deleting a question deletes its replies, history and bookmarks. It's refused in the same way if the question, a reply or the history has changed.
- A bookmark is on a question, so it carries over to a replacement answer.
- Of two stale answers with as many bookmarks, the one that has been stale for longer ranks higher.
- A search needs every word, in the title, details, topics or accepted answer. It doesn't read other replies, and ignores all after the first 600 bytes typed, which counts any symbols. One with no letter or digit, such as €, looks in the same places for exactly what was typed, trimmed, so an empty one lists everything. Matches in the title come first, and otherwise the newest questions do.
- "For you" lists your challenged answers, the ended answers that you wrote or asked for, your open questions that have a reply to accept, and the stale answers that you bookmarked or asked for and may confirm. Nothing is mailed about those.
- The history says "their own reply" of someone who accepted theirs, and doesn't quote the title if only the details were reworded. Older entries didn't save which it was, so those go by the next title that's known.
- A title has up to 150 characters, details and replies up to 5,000, and a challenge up to 1,000. A question has up to three topics of up to 24 characters, which are saved in lower case.
- In Topics, Enter takes what was typed, unless the arrows have moved to a suggestion. What was typed heads the suggestions, as Add “it”.
- A half-written question or edit of one stays on the device for that account, even after signing out, until it's sent or canceled.
- Disabling someone, or lowering their role, withdraws their unused invitations, which leave People and free their addresses. Enabling or promoting them revives none, and people who have joined stay.
- People are shown by the name that they joined with, which needn't be unique. The first admin's is "Admin".

### Limits that the owner has accepted
- A copy with one character changed, even an invisible one, counts as a correction. So an asker or a moderator can renew their own answer each month, and an asker can bring back a retired one. A moderator can also delete a former answer and post it again. The history shows each acceptance, and the answer is marked.
- A coworker is anyone who can reach the server and confirm an address, unless WORK_DOMAIN limits that. An alias with no + can't be told from a coworker, so its owner counts as two people.
- Questions have no quota. A script could slow everyone's searches or fill the server, and its questions would have to be deleted one by one. With a few accounts it could make a question slow to open, and with over 100 too large.
- A first reply is posted even if its question was reworded while it was being typed. The writer's screen follows, but the history has no entry.
- Raising an invitee's role doesn't count as sending the invitation. If Ada makes Mo's invitee an admin and is then disabled, the link still makes an admin.
- Moderators and admins have no quotas, so a script of theirs can do harm. With 400,000 unused invitations, People won't load and their sender can't be disabled or demoted, though 60,000 are withdrawn in 2 seconds. After 10,000 of the longest rewordings a question won't open, though it does after 6,000.
- Everyone sees an end date as it was typed. If Bo in New York sets 6 April, Los Angeles reads "6 April" too, though the answer ends there at 9 pm on the 5th. Saving 6 April again from there changes nothing.
- An ended answer isn't in "For you" for someone who only bookmarked it, so a stale one leaves their list on the day that it ends.
- There's no limit on how many answers a member may challenge. One could reopen them all, and a moderator would have to settle them one by one.
- A ruling can land on a challenge that has just replaced the one that the moderator read, if their screen has already followed the change.
- An answer that a moderator ended can be fresh again with no moderator, if its author posts it again and the asker accepts it.
- Once her own answer is retired, an asker who wrote every reply can reword the question with no entry, which leaves a coworker's confirmation under other words.
- A link takes in a dash, a full-width bracket or `**` that touches its end, and any words that touch those, so it leads to the wrong address.
- Indenting doesn't make a code block, and a text's first line loses its indent. Nor do four backticks, or three with several words after them, which are shown as typed.
- "Asked before?" can miss an identical title, if four newer ones share its keywords. It doesn't match part of a title that has no spaces, as in Chinese.
- A search for `wifi` doesn't find "Wi-Fi", nor `1000` "£1,000".
- A disabled person's bookmarks still count, in the ranking too.
- Nobody can change a name after joining. One that ends in U+202E turns its owner's history entries backward, and a very long one makes a phone's screen scroll sideways.
- Moderation and "For you" draw all of their challenges and bookmarks, so thousands take several seconds.
- For up to 2 minutes after the server's clock jumps, the message after a confirmation can overlook an end date. What's saved is right.
- The server starts with a WORK_DOMAIN that's empty, has an @ or lists two domains, and coworkers then can't join uninvited.
