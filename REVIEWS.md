# Reviews

## 2027-01-09, at 153915c

One bug was found, and it's about time. No lost data or panic was seen, and no wrong score,
privilege or list while the clock was right.

### What was tried
All of it was sent over HTTP to the built server.
- Clearances: altered ids to get past `own_group`, retries under one key across a restart and a
  dismissal, eight withdrawals at once, a group that grows, and data from the build before them.
- Racing joins, votes and rulings. Over 70 unusual names for topics and members, malformed edits, cursors
  and ids, and 200 of the longest questions. An admin who dismisses themselves.
- The large community below: profiles, a decision, rings, strikes and merges. Three kills during its
  reviews gave the same lists as none.
- The gaps that README.md and NOTES.md name, which are listed last.

Votes on other dates were written by a scratch build with a shifted calendar. The committed build
then opened that data, and gave every result here.

### Bug: merging topics that nobody has used holds up rulings for minutes
**Input.** A community with about four years of history:
- 5,055 topics, in four levels of 5, 50, 500 and 4,500.
- 30,000 questions, each tagged with one root and three random topics of the narrowest level.
- 2,000 members and 540,000 up votes, about 400 a day, four to an answer. Member number i writes
  answers in proportion to 1 / (i + 20), so the best has 5,900 votes.
- 28,500 decided edits, by random pairs of qualified members.

A moderator makes 20 new topics and merges them in ten pairs. They strike one vote, and then uphold a
decision that was already listed.

**Right answer.** The ruling is accepted within seconds. Those topics have no questions, votes or
narrower topics, so merging them can't change any decision. On this data a strike's review takes 0.2
to 0.3 s, and README.md gives 0.7 s for a merge's review with 450,000 votes.

**What it did.** One such merge took 29 s to review. After the ten, `POST /rulings` gave 409
`review_running` for 215 s, and in another run for over 270 s. The reviews added nothing to the list.
Other writes weren't held up. At that rate, tidying a hundred topics stops all rulings for over half
an hour.

### For the owner to decide
Each of these was seen. README.md or NOTES.md allows most, but each could hurt. The worst are first.
1. **One vote under a wrong clock wipes out everyone's reputation.** After a vote dated ten years
   ahead, a member with 60.00 and `editing` had 0.00 and nothing. Putting the clock right and striking
   that vote restored nothing, and later grants were dated 2037. README.md warns of this, but
   SPEC.md says that scores are then as they would have been without it. Should the jump be refused?
2. **Three new accounts can rewrite any question, and aren't flagged.** One gave each of the other
   two 5 votes under a root topic. Those two then retitled someone else's question in a narrower one.
   Votes that go one way aren't a ring. Should they be flagged too?
3. **An undo can leave the spam in place.** An unsupported edit set a title to 广告. An honest edit
   then fixed the body and sent the title back unchanged, as a form would. Undoing the first gave 201
   and took it off the list, but the title was still 广告. Should unchanged text count as edited?
4. **Undoing a change of tags leaves what was done under them.** An unsupported edit moved a question
   to 闲聊, where three members with privileges only there closed it. After the undo it was back in
   物理 and still closed, and nothing was listed. Should that closing be listed?
5. **A clearance hides later cheating, even once its maker is dismissed.** A moderator cleared four
   accounts with no votes, and was dismissed. Two of them then gave each other 15 votes, enough for
   every privilege, and `GET /rings` didn't show them. This bears on the open question in NOTES.md.
6. **A moderator can merge their way to privileges.** One with 150 points in a small topic merged it
   into 数学, and held all three there at once. Should that take another moderator?
7. **A ring of two teams is missed.** Two teams of ten each gave 5 votes to the other team, and
   traded two each way with 100 ordinary members. That's 70 points apiece, and nothing was flagged.
8. **An undo stays after the decision gets its support back.** Striking an up vote listed an edit,
   which was undone. Striking a down vote then made up for that, and the edit stayed undone.
9. **Any moderator can erase a clearance,** even one who's in it. The API keeps no trace of it.
10. **Names can look the same.** Beside 数学, a topic can be named 数学 plus an invisible U+FE0F or
    U+3164. Beside 小林, a member can join as ⼩林, with the radical U+2F29, and "𝐚dmin" is free too.
    Yet the topics "ℝ" and "L²" are refused once "R" and "L2" exist, and looking them up gives those.
11. **A retried `/join` gives 409 `taken`,** even under the same `idempotency-key`. The account was
    made, but someone who lost the first reply isn't told that it's theirs.

## 2027-01-09, second review, at 7b97e00

No new bug was found. The code hasn't changed since the review above, so its bug is still open.

### What was tried
All of it was sent over HTTP to the committed build, on one day. So fading wasn't tried again.
- Data files that were cut short, emptied, altered by a bit or removed, after a kill and after a clean
  stop. Damage that would lose data was refused at startup, except in case 8. A linked folder worked.
  A second server on one folder didn't start, and writes got 503 once the folder was replaced.
- A server whose 256 MB was full. It still took a strike, listed its 3,000 decisions and restarted.
- 40 rounds of random votes among up to 1,200 members, with random clearances, against a separate check.
  All 1,476 flagged groups were rings with the right counts, and just the cleared ones were left out.
  None of the 1,214 rings in communities of under ten was missed. slow/rings.py passed, at 0.7 s.
- Three supporters with a million votes between them, on 19,000 differently tagged questions. A
  decision took 0.5 s. With 400 refused proposals under way, another member's post took under 0.1 s.
- Striking 5,000 votes for 5,000 different authors took 0.04 s. After 1,520,000 edits were undone,
  `GET /unsupported-decisions` took 0.7 s, and still answered after a restart.
- A tree 3,000 levels deep, a chain of 999 merges, and pages of the longest, fully escaped posts.

### For the owner to decide
Each of these was seen, and none breaks a written rule. The worst are first.
1. **Two editors can put a question out of everyone's reach.** With 50 points each in 数学, they
   retitled someone's question 广告 and moved it to a root topic where nobody has a privilege. Its
   asker, the admin and a member with every privilege in 数学 each got 403 on proposing to close it.
   That member couldn't move it back, and an undo gave `not_listed`. Should a change of tags need
   privileges in the new ones too, or should moderators be able to undo any decision?
2. **The admin's password can't be changed, even if it leaks.** No route changes one. After a restart
   with a new `ADMIN_PASSWORD`, the old one logged in and the new one got 401. A second admin, added
   by a new `ADMIN_NAME`, got 403 `outranked` on dismissing the first, who went on appointing
   moderators. README.md says none of this. How should the owner take the service back?
3. **Two editors can keep spam from being closed.** Each time that a closing had two of its three
   supporters, they changed the title by a character. The closing lapsed, and the third got 409
   `not_pending`, three times running. Should an edit make a closing lapse?
4. **New accounts can vote away someone's privileges, and aren't flagged.** Five of them each voted
   down a member's 15 answers, which took 150.00 and every privilege to 0.00 and none. Should down
   votes need some reputation, or be flagged when they come in a group?
5. **A ring can hide just outside the definition.** Two members who gave each other 15 votes were
   flagged, until each cast 15 more for anyone else. They kept every privilege. And 50 accounts that
   all voted for each other were flagged, but 51 weren't, with 500 points each. Should the list also
   go by where a member's score comes from?
6. **A moderator can keep their own decision from a ruling.** One got 403 `own_decision` on upholding
   an edit that they'd supported. They then struck five down votes on the other supporter's answers.
   The edit left the list, and the admin's undo gave `not_listed`. Should that strike need someone else?
7. **One editor can take half of the memory, far past the 20 MB limit.** They supported their own
   60 KB edit again and again, under new `idempotency-key`s. On a 1 GB server, 8,000 such requests took
   500 MB in 4 s, and 100,000 took up to 3.3 GB of disk. Another member's retry of a 1,000-character
   question then got 409 in place of its reply. After a restart, the server was full at 200 MB of
   posts and not 640 MB. Keys last for a day. Should repeated support be refused, or its reply be short?
8. **A data file that's cut short after a crash opens with writes missing.** With half of the journal
   gone, the server started without a strike, a ruling and a clearance that it had accepted. Its log
   said only that 193 bytes were being removed. That's how the store recovers, but an unfinished copy
   would look the same. README.md says to keep backups. Should it say how to make one?
9. **Enough hostile votes stop `GET /rings` for everyone,** as README.md warns. Some accounts all voted
   for each other, and each cast as many votes again for one member. With 1,000 of them (2 million
   votes) the list took 15 s, and with 1,200 (2.9 million) it gave 504. Should it give what it has found?
10. **A title can be invisible.** One that's just U+200B, U+3164 or NUL is accepted, and so are
    terminal escapes and U+202E. Should titles follow the rule for topics' names?
