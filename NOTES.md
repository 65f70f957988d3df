# Notes

## Open questions
SPEC.md is a brief, so these are my answers until the owner gives others.
- **Are the numbers right?** SPEC.md gives no weights, thresholds or quorums. Mine are in README.md.
  Reputation is always worked out from the history, so changing one also changes the past.
- **Should a decision that lost its support be undone?** SPEC.md only says to list it, so it stands.
- **Is a merge retroactive?** I read "replays the history" as: the two topics were always one. So a
  merge can take privileges away, as when the old topic's parent loses its votes.
- **May a vote be taken back?** No. Otherwise a friend could lend a vote until a privilege is gained,
  and leave nothing for a moderator to find. Only a strike removes a vote.
- **What is a group that mostly votes for each other?** I go by the up votes that its members cast,
  and not those they receive. A very small, honest community fits that too, so a flag does nothing
  until a moderator acts on it.

## Rules that must always hold
1. A vote counts at most once toward any topic, however many tags lead there.
2. A vote counts for less at each broader level, and for less as it ages.
3. I gain a privilege at one score and lose it only below a lower one, so it doesn't flicker.
4. After votes are struck, my scores and privileges are what they would have been without them.
5. No question is edited, closed or reopened unless enough different members who hold that privilege
   in its subject support it.
6. After a strike or a merge, every decision that it left without enough qualified supporters is
   listed, and no decision that still has them.
7. Nobody votes for themselves or twice on one answer, and only a moderator strikes votes or changes
   the topic tree.

## Other rules
- Moderators and authors get no privileges from being so. A qualified member may support a proposal
  about their own question.
- A vote counts toward the tags that the question had when it was cast. An edit doesn't move it.
- A struck vote can't be cast again, and a strike or a merge can't be undone.
- A strike passes over votes that are already struck, and is refused if that leaves none.
- A closed question takes no answers. It can still be edited, and its answers can be voted on.
- A decision makes the question's other pending proposals lapse. Support can't be withdrawn.
- A proposal's support is only counted when someone gives it, or gives it again.
- An edit that changes tags needs supporters who are qualified under the old ones.
- A merged topic's id and name stand for the target from then on, and its narrower topics move under
  the target. A topic can't be merged into a narrower one.
- Topic names are unique, ignoring case, full-width forms and spaces at either end.
- Rings are found from all up votes that aren't struck, however old. One ring may be inside another.
- Scores are shown rounded down to two places, and may be negative.
- If the clock is set back, votes keep the age that they had at the latest vote, support or correction.
- Accounts and posts can't be deleted, since the history depends on them.
- In characters, a topic's name may have 50, a title 150, a reason 500 and a body 20,000. A member
  may make 20,000 questions, answers and proposals in all, and cast 200,000 votes.
