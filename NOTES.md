# Notes

## Open questions
None.

## Rules that must always hold
1. A vote counts at most once toward any topic, however many tags lead there.
2. A vote counts for less at each broader level, and for less as it ages.
3. I gain a privilege at one score and lose it only below a lower one, so it doesn't flicker.
4. After votes are struck, my scores and privileges are what they would have been without them.
5. No question is edited, closed or reopened unless enough different members who hold that privilege
   in its subject support it, or a moderator undoes one of its decisions.
6. After a strike or a merge, every decision that it left without enough qualified supporters is
   listed, and no decision that still has them. Once a decision is ruled on, only the corrections'
   own lists have it.
7. Nobody votes for themselves or twice on one answer, and only a moderator strikes votes or changes
   the topic tree.
8. Every group that's flagged is a ring.
9. If a member of a ring has exchanged votes with all its other members, and with at most 49 members
   in all, `GET /rings` has that ring, by itself or inside a larger one, whatever anyone else does.
   No clearance hides it.
10. No topic is ever its own broader topic.
11. No reply tells anyone but a moderator who cast someone else's vote.
12. No post takes a member past their limit of text.
13. No moderator strikes a down vote on their own answer.
14. Once a review has saved what it found, nothing removes or changes that.
15. A question is always as it was asked, changed by just those of its decisions that aren't undone.
16. A decision is ruled on at most once, only while it lacks support, and only by a moderator who
    neither supported it nor asked the question.
17. No ruling changes a score, a privilege or what a review saved.
18. Only a moderator who isn't one of its members makes a clearance.
19. Making or withdrawing a clearance changes no score, privilege or decision.
20. A cleared group is still flagged. `GET /rings` leaves out a flagged group just when one clearance
    in force has all of its members, and no ring of rule 9's kind lies within that group. It shows
    every other whole.
21. No edit takes a question out of reach of the subjects in which it was asked.
22. Once the service has started with `ADMIN_RESET=1`, that admin's earlier password and sessions let
    nobody in. A reset that's refused changes no account, and none adds one or changes a role.
23. A new edit names only the parts that it changes, so sending text back can't save it from an undo.

## Other rules
- Reputation is always worked out from the history, so changing a weight or a threshold also changes
  the past.
- A decision that lost its support is listed, and stands unless it's undone. If it changed a
  question's tags, the decisions and votes that were made under those stay there, even after an undo.
- A ruling's limit of 200 ids is on the list as it's sent, repeats included. Its `decisions` are in
  the order in which they were first named.
- `if-undone` gives `not_listed`, as a ruling does, even for an id that's no proposal's.
- Anyone who gave a decision their support counts as its supporter, qualified or not.
- A merge can take privileges away, as when the old topic's parent loses its votes.
- A vote can't be taken back. Only a strike removes it.
- Moderators and authors get no privileges from being so. A qualified member may support a proposal
  about their own question.
- A vote counts toward the tags that the question had when it was cast. An edit doesn't move it.
- A struck vote can't be cast again, and a strike or a merge can't be undone.
- A strike passes over votes that are already struck, even a down vote on the moderator's own answer,
  and is refused if that leaves none.
- A closed question takes no answers. It can still be edited, and its answers can be voted on.
- A decision or an undo makes the question's pending proposals lapse. Support can't be withdrawn.
- A proposal's support is only counted when someone gives it, or gives it again.
- An edit is compared with the question only when it's proposed. Titles and bodies have to match
  exactly to count as unchanged, and tags have to show as the same topics in the same order.
- An edit that changes tags needs supporters who are qualified under the old ones, or under those
  that the question was asked with. Tags that it only had in between qualify nobody.
- A merged topic's id and name stand for the target from then on, and its narrower topics move under
  the target. A topic can't be merged into a narrower one.
- For members' names, "ｶﾞ" is a form of "ガ", but "x²" isn't one of "x2". A member logs in under the
  width that they joined with. An admin who's added by `ADMIN_NAME` is only compared by case.
- `ADMIN_RESET` may also be `true`, `yes` or `on`. If it's empty, `0`, `false`, `no` or `off`, the
  start is an ordinary one, and a value that's neither a yes nor a no stops it.
- Topic names are unique, ignoring case, full-width forms and spaces at either end.
- Rings are found from all up votes that aren't struck, however old.
- A clearance stays in force until it's withdrawn, even if its maker is dismissed. Any moderator may
  withdraw it, even one of its members, and no record of it is then kept.
- A clearance's `members` are in the order in which they were sent. The same members can be cleared
  twice, and then stay cleared until both are withdrawn.
- Scores are shown rounded down to two places, and may be negative.
- If the clock is set back, votes keep the age that they had at the latest vote, support or correction.
- Accounts and posts can't be deleted, since the history depends on them.
- In characters, a topic's name may have 50, a title 150, a reason 500 and a body 20,000. A member
  may make 20,000 questions, answers and proposals in all, and cast 200,000 votes.
- A question counts toward its author's bytes as they asked it, and an edit toward its proposer's,
  whether or not it's decided. A question that was edited before there was a limit counts as it
  stood then, since its first text is gone. An undo changes nobody's count, and a moderator's
  reasons for corrections, rulings and clearances don't count.
