# Notes

## Open questions for the owner
Each says what the app does until you decide otherwise.

1. **Should a reply be refused if its question was reworded while it was being typed?** It isn't. If Ann changes "taxi" to "holiday" just before Bo posts the first reply, his screen follows, but the history has no entry. The alternative is to refuse it as a late acceptance is refused, so that he reads the question again.
2. **Does raising an invitee's role count as sending the invitation?** No. If Ada makes Mo's invitee an admin and is then disabled, the link still makes an admin. The alternative is that Ada becomes its sender too.
3. **Should moderators and admins have quotas?** They have none, so a script of theirs can do harm. With 400,000 unused invitations, People won't load and their sender can't be disabled or demoted, though 60,000 are withdrawn in 2 seconds. After 10,000 of the longest rewordings a question won't open, though it does after 6,000. The alternative is a limit on each.

## Rules that always hold

### Who may see and do what
- A **visitor** who isn't signed in sees nothing of the board.
- A **member** reads every question, reply and history. They ask, reply, bookmark, and confirm or challenge a stale answer.
- A question's **asker** accepts a reply to it, or replaces its answer, except while that's challenged.
- A **moderator** can accept a reply to any question. Only moderators settle challenges, and see the stale answers ranked by bookmarks. They can also edit or delete any question, delete any reply but the present answer, and invite or disable members.
- An **admin** is a moderator who also gives out roles.
- Nobody joins uninvited from an address with a + before its @, or is mailed a code to. Such an address can be invited, and an account that has one works like any other.
- No invitation works once its sender has been disabled or demoted. Its sender is whoever sent it last, and one from before senders were saved has none.
- Nobody sees who has bookmarked what, but only how many have. Only moderators see email addresses.

### Shelf life
- An answer is fresh only until its latest lifespan runs out.
- Every newly accepted answer starts fresh, at one month, even one that replaces a challenged answer.
- Each confirmation doubles the lifespan, up to a year, counted from that confirmation.
- Nobody can confirm their own answer.
- Only a moderator who didn't write it can bring back a former answer.
- Nobody accepts a reply of their own that repeats the question's answer or one of its former answers.
- Only a stale answer can be confirmed, so two people confirming at once extend it only once.
- Only a stale answer can be challenged. That reopens its question, and nobody can confirm it until a moderator has settled the challenge.
- A challenge is dated by the server's clock, and the moderators' queue has the oldest first.
- The ranking has every stale answer once, and no other, with the most bookmarked first.
- An answer is only retired to settle a challenge.
- An answer is marked "Not checked by a coworker" exactly when its author accepted it and nobody has confirmed it since.
- A reply's words never change once it has been accepted, since people have vouched for them. Only a moderator can delete it, once it's no longer the answer.

### Honesty
- Nobody asks, replies, confirms or challenges in someone else's name, or rewrites someone else's reply. A question keeps its asker, and a reply its author.
- Every change to an answer goes in its question's history once, with who did it, when, and to whose reply.
- A question's title and details never change under someone else's reply without its history saying so, truly. Only a moderator can change them then.
- A moderator's rewording of a question that has any reply goes in its history once, with who did it, when, and the earlier title and details. Nothing else goes there.
- No edit of a question changes its answer, its shelf life or a challenge.
- A new or changed title, reply, challenge or name has something besides white space, control characters and Unicode's default-ignorable characters. Otherwise it's refused as an empty one is. One that's already saved still opens, and an edit may leave it as it is.
- A history is never rewritten, and goes only when its question is deleted.
- Each person counts once among a question's bookmarks, and only they can add or remove theirs.
- Every reply, answer, history entry and bookmark belongs to a question that exists.

## Other rules that a user would notice
- A month is 30 days and a year is 365, so the lifespans are 30, 60, 120, 240 and 365 days.
- If a fresh answer goes wrong, anyone can reply, and the asker or a moderator can accept that in its place. Until they do, it's shown as fresh.
- An asker or a moderator may accept their own reply, so that whoever looks after a fact can correct it alone. That earns a month.
- "Not checked by a coworker" shows on the question's screen, the list of questions, "For you" and "Asked before?", whether the answer is fresh, stale or challenged. The moderators' two lists don't have it, and it changes nothing else.
- A moderator settles a challenge by keeping the answer, accepting another reply in its place, or retiring it, which leaves the question open. They may settle their own challenge, or one to their own answer.
- An answer that's kept goes back to being stale, with the lifespan that it had earned, until someone confirms it.
- An answer has one challenge at a time, and its own author may make it. A reopened question is listed under Open, and still shows the challenged answer.
- The same person may confirm an answer each time that it goes stale.
- A replaced or retired answer stays among the replies, marked "Former answer".
- An author can edit or delete their reply until it's accepted. Each person can have up to 100 replies to one question.
- An asker can edit their question while it has no answer, and delete it while it has no replies. While it has someone else's reply they can only change its topics, and are told to clarify in a reply.
- Accepting, confirming, challenging and settling are refused if the question's title or details have changed since the person saw them. They can then read it and press again.
- Deleting a question deletes its replies, history and bookmarks. It's refused in the same way if the question, a reply or the history has changed.
- A bookmark is on a question, so it carries over to a replacement answer.
- Of two stale answers with as many bookmarks, the one that has been stale for longer ranks higher.
- A search needs every word, in the title, details, topics or accepted answer. It doesn't read other replies, and ignores symbols beside words, and all after the first 600 bytes typed. One with no letter or digit, such as €, looks in the same places for exactly what was typed, trimmed, so an empty one lists everything. Matches in the title come first, and otherwise the newest questions do.
- "For you" lists your challenged answers, your open questions that have a reply to accept, and the stale answers that you bookmarked or asked for and may confirm. Nothing is mailed about those.
- A title has up to 150 characters, details and replies up to 5,000, and a challenge up to 1,000. A question has up to three topics of up to 24 characters, which are saved in lower case.
- A half-written question or edit of one stays on the device for that account, even after signing out, until it's sent or canceled.
- Disabling someone, or lowering their role, withdraws their unused invitations, which leave People and free their addresses. Enabling or promoting them revives none, and people who have joined stay.
- People are shown by the name that they joined with, which needn't be unique. The first admin's is "Admin".

### Limits that the owner has accepted
- A copy with one character changed counts as a correction. So an asker or a moderator can renew their own answer each month, and an asker can bring back a retired one. A moderator can also delete a former answer and post it again. The history shows each acceptance, and the answer is marked.
- A coworker is anyone who can reach the server and confirm an address, unless WORK_DOMAIN limits that. An alias with no + can't be told from a coworker, so its owner counts as two people.
- Questions have no quota. A script could slow everyone's searches or fill the server, and its questions would have to be deleted one by one. With over 100 accounts it could make a question too large to open.
