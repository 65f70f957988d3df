# Privileges Earned by Topic

This is an HTTP service for a Chinese question and answer community. Members earn the right to edit,
close or reopen questions in the subjects where their answers are valued, and they use it together.
The service also flags groups that mostly vote for each other. When moderators strike votes or merge
topics, it replays the history and lists the decisions that no longer had enough qualified supporters.
Moderators then uphold or undo those.

Start with [Trying it](#trying-it). The sections after that give the rules, say
[what is proved](#what-is-proved-and-what-is-only-tested) and list the [API](#api). If you run a server
for others, also read [Operating it](#operating-it).

## Trying it

Build the service and start it. It listens on 127.0.0.1:8080, and keeps its data in data/.

    stet build
    ADMIN_NAME=admin ADMIN_PASSWORD='a long password' tmp/main

Run the rest in another bash shell, with curl and Python. It needs a server that has no data yet.
Each comment that follows a command shows what that command prints.

First, define three helpers. The admin then makes the topic 数学, and 小吴 asks a question in it.

```bash
api() { curl -s "127.0.0.1:8080$2" -H "Authorization: Bearer $1" ${3:+--json "$3"}; }
enter() { curl -s "127.0.0.1:8080$1" --json '{"name":"'$2'","password":"a long password"}'; }
field() { python3 -c "import json, sys; print(json.load(sys.stdin)$2['$1'])"; }

admin=$(enter /login admin | field token)
wu=$(enter /join 小吴 | field token)
math=$(api $admin /topics '{"name":"数学"}' | field id)
q=$(api $wu /questions '{"title":"什么是群？","body":"请举例。","tags":["'$math'"]}' | field id)
```

小安 and 小波 each write five answers, and 小吴 votes them all up. That earns each of them 50 points in
数学, and with those the privilege of editing.

```bash
an_id=$(enter /join 小安 | field id)
an=$(enter /login 小安 | field token)
bo=$(enter /join 小波 | field token)
for author in $an $bo; do
  for i in 1 2 3 4 5; do
    answer=$(api $author /questions/$q/answers '{"body":"比如整数加法。"}' | field id)
    vote=$(api $wu /answers/$answer/votes '{"direction":"up"}' | field id)
  done
done
api $an /members/$an_id/topics/$math | field score        # 50.0
api $an /members/$an_id/topics/$math | field privileges   # ['editing']
```

They use it to turn the title into an advertisement. 小安 proposes the edit, and 小波's support decides it.

```bash
edit=$(api $an /questions/$q/proposals '{"reason":"改","action":{"type":"edit","title":"广告"}}' | field id)
api $bo /proposals/$edit/support '{}' | field status      # decided
api $wu /questions/$q | field title                       # 广告
```

The admin, who is also a moderator, strikes the last of those votes. Without it 小波 would never have
had the privilege, so the review that follows lists the edit.

```bash
strike=$(api $admin /strikes '{"votes":["'$vote'"],"reason":"刷票"}' | field id)
while [ "$(api $admin /corrections/$strike | field is_reviewed)" = False ]; do sleep 0.1; done
api $admin /unsupported-decisions | field title "['items'][0]"   # 广告
```

The admin undoes the edit. The question gets its title back, and the list is empty again.

```bash
api $admin /rulings '{"decisions":["'$edit'"],"verdict":"undo","reason":"广告"}' | field verdict   # undo
api $wu /questions/$q | field title                       # 什么是群？
api $admin /unsupported-decisions | field items           # []
```

## How privileges are earned

An up vote on an answer gives its author 10 points in each of the question's tags, and a down vote
takes 2. That's halved at each broader level, for up to 15 levels. Where several tags lead to one
topic, only the nearest counts. A vote fades evenly to nothing over 730 days, at midnight in Beijing.
It counts only in the tags that the question has when it's cast.

| Privilege | Gained at | Lost below | Supporters needed |
|-|-:|-:|-:|
| `editing` | 50 | 30 | 2 |
| `closing` | 100 | 60 | 3 |
| `reopening` | 150 | 90 | 3 |

## How privileges are used

A privilege in a topic covers the questions that are tagged with it or with a narrower one, or that
were asked with such a tag, following merges. One member *proposes* an action. It becomes a *decision*,
and takes effect, once enough supporters, counting the proposer, hold the privilege at that moment.
Some may qualify by the present tags and others by the first ones, and reviews judge them in the same
way.

When an edit is proposed, a title, body or list of tags that would change nothing is treated as if it
had been left out. It isn't in the proposal's `action`, and doesn't count toward the limit of text. An
edit with nothing left gets 400 `no_change`.

A decision makes the question's other pending proposals lapse. So **two editors can keep a closing
from being decided,** by editing the question each time before the closing gets its third supporter.

## Strikes, merges and rulings

A moderator can *strike* votes or *merge* two topics, and either is a *correction*. Scores and
privileges change at once, as if the votes had never been cast or the topics had always been one. A
moderator may merge topics in which they have a score, and that can raise it.

The past decisions are then *reviewed* in the background, each as of the moment when it was made. One
that was short of qualified supporters is listed in `GET /unsupported-decisions`, and stands unless
it's undone.

A moderator can *uphold* or *undo* the listed decisions, which then leave that list for good. Such a
*ruling* is final, even if a later correction restores a decision's support. Each correction's own
list keeps the decision. Any member can read the ruling on the proposal, reason included.

Upholding changes nothing else. Undoing leaves the question as it was asked, with every decision
that isn't undone applied in order, so later work survives. Its pending proposals lapse, even if it
looks the same. Answers stay, past votes and decisions keep the tags that they had, and nobody's
count of text changes.

A ruling is refused whole, by the first of these that applies:

| Refusal | When |
|-|-|
| 409 `review_running` | Any correction awaits its review |
| 409 `not_listed` | An id isn't in `GET /unsupported-decisions` now |
| 403 `own_decision` | The moderator, even the admin, supported one of the decisions or asked its question |
| 409 `text_lost` | An undo would bring back a first title or body that [wasn't kept](#data-from-older-builds) |

## Which rings are flagged

A *ring* is a group of 2 to 50 members whose up votes lead from each to all of the others, and in
which each has cast at least 5 up votes, and more than half of theirs, for the others. Every group
that's flagged is one. A small, honest community can be one too, so a flag changes no score.

Two members have *exchanged* votes when each has an up vote for the other that isn't struck.

- A ring is **certain to be flagged,** by itself or inside a larger flagged ring, if some member of it
  has exchanged votes with all the others, and with at most 49 members in all.
- A club is **usually flagged,** despite votes to and from outsiders, if most of it have voted for each
  other, even just once and without a vote in return. So is a ring whose members give each other many
  more votes apiece than they trade with outsiders.
- Any ring but the first kind **can be missed.** That's likely when it trades votes with outsiders
  and is thinly tied, so that those whom a member votes for seldom vote for each other, as with two
  teams who each vote only for the other. It's also likely inside a close group of over 50.

Some cheating makes no ring, and so **isn't flagged:**

- Votes that go one way aren't flagged. One account can give two others five votes each, and those two
  can then edit any question in that topic.
- Down votes that are cast as a group aren't flagged, though they can take a member's privileges away.
- A pair who vote for each other aren't flagged once they cast as many votes elsewhere.

A chain of rings that each hang from the last is followed to its end, unless the votes make that so
costly that the search's ten seconds are in danger. That's judged by counting its work, and not by
the clock, so the same saved votes always give the same list.

Rings that overlap are joined, so a club is flagged once and whole. There are two exceptions. Rings
stay apart if together they'd have over 50 members. And a ring that's set apart by heavier or
returned votes is also listed by itself, even inside a larger one.

Look at a ring's members before you strike it. It can include a follower who mostly votes for the
club and has votes from it, or be two clubs that a few votes link.

## Clearances

A moderator who has checked a group and found it honest can *clear* it, whether or not it's flagged
now. `GET /rings` then leaves out a flagged group whose members are all in one clearance, unless a
ring that's certain to be flagged lies within that group. Every other group is shown whole, and two
clearances don't add up.

**An honest group stays listed if it has a ring that's certain to be flagged,** as when a few good
answerers mostly vote for each other. Clearing it is accepted, but doesn't hide it. A large clearance
does hide any other kind of ring that forms among its members, until it's withdrawn.

A clearance changes no score, privilege or decision, and its members' votes can still be struck. It's
refused by the first of these that applies:

| Refusal | When |
|-|-|
| 400 `bad_request` | There are under 2 ids or over 200, one is repeated, or the reason is blank or too long |
| 400 `unknown_member` | An id is nobody's |
| 403 `own_group` | The moderator, even the admin, is one of the members |

## What is proved, and what is only tested

What's *proved* holds for every input, and `stet prove` checks that. What's *tested* has held for the
inputs that `stet test --scripts` tries.

The proofs don't show that a request or a review finishes, and they assume that the store works as
documented. They go by what's saved, so reading a request and writing its reply are only tested.

**These calculations are proved,** starting from the saved votes and topics (src/merit.stet):
- A score is exactly the sum of the member's votes that aren't struck. Each counts once in a topic,
  at the weight of its nearest tag, and fades by the day. A broader level always weighs less, until
  nothing is left.
- A privilege is held, now or at any moment of the past, just when that score has reached the higher
  threshold and hasn't been below the lower one since. A grant and a withdrawal that follow each
  other are more than 20 points apart, which is two up votes.
- A strike marks just the chosen votes. Scores and privileges are then what they would be if those
  had never been saved, except that any fading caused by a wrong clock stays (see [The clock](#the-clock)).
- A vote is accepted unless the answer is missing, is the voter's own or already has their vote.
  Support for a pending proposal is accepted just when the member is qualified, and decides it just
  when enough of its supporters are. A quota can still refuse a vote, and the time limit under
  [Size](#size) can refuse support.
- A review takes the decisions in batches. In each, it finds just those whose qualified supporters
  the correction changed, who is left, and whether they're enough. That holds too when it passes over
  them all for a merge of an unused topic. Saving a batch loses none of that.
- Every ring that's certain to be flagged is in the list for `GET /rings`, by itself or inside a larger
  group, whatever is cleared. That covers counting the votes, the search and making the list.
- A flagged group is left out of that list just when one clearance has all of its members, and no ring
  that's certain to be flagged lies within the group. Every other group stays whole.

**These rules are proved of every route and job, and are also checked before each change is saved**
(src/rules/):
- Nobody votes for themselves, twice on one answer or in another's name. A vote goes to the answer's
  author, in the tags that the question has then.
- Only a moderator strikes a vote or changes the topic tree, and neither can be undone.
- Nobody strikes a down vote on their own answer, not even the admin.
- A question changes only by an undo of one of its decisions, or by a decision that records enough
  different supporters, who each gave their own support. A decision changes it just as was
  proposed, and its record never changes.
- A new edit never names a title, body or list of tags that the question already shows. Working out
  which topics the tags show as is only tested.
- No vote, decision or correction is backdated. Each counts from the day on which it's made, unless
  the clock has been set back. Working out that day from the clock is only tested.
- What a review has saved is never removed or changed, and nothing is added to it once it's done.
- A decision is ruled on at most once, and only by a moderator who neither supported it nor asked
  the question. Every review has to be done, and the last one to report on that decision has to have
  found too few qualified supporters.
- A ruling changes no score or privilege, and nothing that a review saved. An undo makes the
  question's pending proposals lapse, and leaves its asker's count of text as it was.
- A clearance is made only by a moderator who isn't one of its members, and in their own name. It's
  never edited, and only a moderator withdraws it.
- Making or withdrawing a clearance changes no score, privilege, question, decision or ruling, and
  nothing that a review saved. A strike never removes a clearance.

**These are proved of every route and job, and aren't checked as the service runs:**
- A decision records as qualified just those of its supporters who held its privilege at that moment,
  in one of the proposal's subjects.
- A new proposal's subjects are the tags that its question has, and those that it was asked with. So
  no edit takes a question out of their reach.
- A question's title, body, tags and whether it's closed are each as the last decision that names
  them and isn't undone set them, or else as they were asked (src/revisions.stet).
- The topic tree has no cycle, now or as it was at any time. A walk up it ends even on damaged data.
- Every strike and merge is recorded, with all that its review needs.

A new server starts out with those facts. Nothing checks them of data that was changed by hand.

**These are only checked as the service runs:**
- Every flagged group is a ring. Each is put to a check that's proved to pass nothing else, and
  `GET /rings` fails if one doesn't pass. That it never does is only tested.
- No member goes past their quota of posts, bytes or votes. Which bytes count is only tested.

**The rest is only tested:**
- The points, thresholds and numbers of supporters are those above, and each action needs the right
  privilege. The claims share those tables with the code, so a plain model with its own is compared
  with the service on random histories.
- A merge joins the two topics that were named, and a valid strike, merge or proposal is accepted. An
  edit keeps each part that it does change, and one that changes nothing is refused.
- A valid ruling is accepted, a refused one gets the right code, and `text_lost` is given just when it
  has to be. A plain model that applies each question's decisions in order is compared with the service
  on random histories, and test/old_data.py rules on data that an older build saved.
- A valid clearance is accepted and saved as it was sent, a refused one gets the right code, and a
  withdrawal removes just the one that's named.
- A review's memory doesn't depend on what the edits say.
- The rings are found in time. That's tried on drawn votes in hostile shapes.
- Clubs are flagged once and whole, and chains of rings are followed to their ends. Those are tried on
  drawn communities.
- A merge of an unused topic is reviewed without replaying anyone's votes, and in time.
- Every correction gets a review, which runs, saves all its batches and gives the same answer however
  late it runs. The lists show what it saved.
- A reply shows what was worked out, and for today.
- Only the right callers may use each route, and only the admin appoints or dismisses a moderator.
- Requests that race get the right answers. A strike, a ruling or a clearance that meets a crash or a
  bad disk is made just once when it's retried.
- No reply or refusal to a member or a guest depends on who else cast a vote. A scene is played with
  two different voters, and all that the others can read or try is compared, except for timing.
- The right names of members and topics are refused.
- `ADMIN_RESET` replaces just that admin's password and sessions, or is refused and changes nothing.
  That's tried on drawn restarts, and with a crash or a bad disk.

## API

Bodies are JSON, and an error is `{"error": code, "message": …}`. All but `/join`, `/login` and
`/healthz` need a bearer token. A write can be retried safely under an `idempotency-key` header.
A list marked … has `items`, takes `?limit=` up to 200, and goes on with `?from=` set to its `next`.

| For members | Body or result |
|-|-|
| `POST /join`, `/login`, `/logout` | `{name, password}` for the first two, which return `id` and `token` |
| `GET /topics` …, `/topics/:id`, `/topics/named/:name` | A topic, with its `broader` ones |
| `POST /questions` | `{title, body, tags}`, with 1 to 5 topic ids |
| `GET /questions` …, `/questions/:id` | Newest first |
| `POST /questions/:id/answers`, and `GET` … | `{body}` |
| `POST /answers/:id/votes` | `{direction}`, which is `"up"` or `"down"` |
| `GET /members/:id` | Their score in each topic, and the privileges earned there |
| `GET /members/:id/topics/:topic` | Their score, what they may do there, and each grant and withdrawal |
| `POST /questions/:id/proposals`, and `GET` … | `{reason, action}`. The action is `{"type":"close"}`, `{"type":"reopen"}`, or `{"type":"edit"}` with any of `title`, `body` and `tags` |
| `GET /proposals/:id`, `POST /proposals/:id/support` | Its `status` is `pending`, `decided` or `lapsed`. Its `ruling` is null, or the ruling without its `decisions` |

| For moderators | Body or result |
|-|-|
| `POST /topics` | `{name, parent}`, with no parent for a root |
| `GET /members/:id/votes-cast` …, `/members/:id/votes-received` … | Votes, with their ids and voters |
| `GET /rings` | The rings that are flagged now, except those that a clearance hides |
| `POST /clearances` | `{members, reason}`, with 2 to 200 different member ids |
| `GET /clearances` … | Those in force, newest first, as `{id, moderator, members, reason, made_at}` |
| `DELETE /clearances/:id` | Withdraws one, whoever made it. It's 404 if that isn't in force |
| `POST /strikes` | `{votes, reason}`, with up to 5,000 vote ids. It's refused whole, with 403 `own_answer`, if it would strike a down vote on the caller's own answer |
| `POST /strikes/ring` | `{members, reason}`. It strikes their up votes for each other, and is refused if there are over 5,000 |
| `POST /merges` | `{source, target, reason}` |
| `GET /corrections` …, `/corrections/:id` | Who corrected what, and whether it `is_reviewed` yet |
| `GET /corrections/:id/unsupported-decisions` … | Those whose qualified supporters it changed, leaving too few. It's 409 until the review is done |
| `GET /unsupported-decisions` … | All that are short of support after the reviews so far, and haven't been ruled on. Items in both lists have the question's present `title`, the action's `type`, `decided_at` and `ruling` |
| `GET /proposals/:id/if-undone` | The question as undoing just that decision would leave it. Of a ruling's refusals, it gives only `not_listed` and `text_lost` |
| `POST /rulings` | `{decisions, verdict, reason}`, with 1 to 200 proposal ids, and `"uphold"` or `"undo"`. A repeated id counts once |
| `GET /rulings` … | `{id, moderator, verdict, reason, made_at, decisions}`, newest first |
| `PUT /moderators/:id`, `DELETE /moderators/:id` | Appoints or dismisses one. Only the admin may |

Joining under a name that differs from a member's only in case or full-width forms gives 409 `taken`.
Look-alikes from other alphabets are allowed, such as "admin" with a Cyrillic "а", so go by a
member's id.

A new topic's name gets 400 if it has a control or format character (Unicode's Cc or Cf), or if it
couldn't be looked up. That's when `.` or `..` is all of it, or all of a part between `/`, `\` or `;`,
or when it's just U+FFFD. Look-alikes from other alphabets are allowed here too. A lookup ignores
spaces at either end.

## Operating it

`HOST` and `PORT` say where the service listens, and `DATA` names the folder for its data.

### Backups

**After a crash, a journal that's cut short opens with writes missing.** The service takes the cut for
a write that the crash interrupted, and only logs that it's removing a few bytes. A copy of the folder
that's made while the service runs can lose writes in the same way.

To make a safe backup, stop the service with SIGTERM or Ctrl-C, and wait until it exits with 0. Then
copy the whole folder, keep the copy on another machine, and start the service again.

    cp -a data backup-2027-01-09

A clean stop records where the journal ends, in data/state.end. So if that copy is ever cut short, the
service refuses it and exits with 4. To restore a backup, stop the service and put the copy in place
of the whole folder.

### The clock

**Keep the machine's clock right.** One vote, support or correction that's made while the clock is far
ahead fades every score to that date. Setting the clock back or striking the vote restores nothing.
Only a backup from before it does.

### A lost or leaked admin password

An ordinary start uses `ADMIN_PASSWORD` only to add an admin whose name is new. If an admin's
password has leaked or is lost, stop the service and start it like this:

    ADMIN_RESET=1 ADMIN_NAME=admin ADMIN_PASSWORD='a new long password' tmp/main

Before it serves any request, that admin gets the new password and all their sessions end. If the
name isn't already an admin's, or `/join` would refuse the password, it changes no account, says why
and exits with 2.

Leave `ADMIN_RESET` out of later starts, or each will do that again. What was done with the old
password stays done, so look through `GET /corrections`, `/rulings` and `/clearances`. Any moderator
who was appointed with it stays one until you dismiss them. No route lists the moderators, but the
log's `audit` lines show each `PUT /moderators/:id`.

### Size

The titles, bodies and reasons in one member's questions, answers and proposals may come to
20,000,000 bytes of UTF-8. A post that would pass that gets 409, and the member can still vote,
support and moderate. Posts can't be removed, so many accounts together can still fill a server.
Members then can't write and reviews don't finish, until it's given more memory.

That limit doesn't cover the replies that are kept for a day under idempotency keys. **An editor who
repeats their support of a long edit under new keys can take half of a 1 GB server's memory within a
minute.**

The data is held in memory, at about 700 bytes a vote, and a replay's time grows with the votes
that a member has received. With 450,000 votes shared by three members, a profile took 0.1 s, a
decision by all three 0.35 s, and a merge's review 0.7 s. Other writes wait for a decision, and it's
refused after about a second, so its supporters can have about a million votes between them.

In a community of 5,055 topics, 30,000 questions, 540,000 votes and 28,500 edits, **a merge of used
topics took 6 s to review,** and rulings wait for that. It took 0.2 s, whatever the target, if the
source was *unused*: no question had ever been tagged with it, a narrower topic, or a topic merged
into any of those. slow/merges.py measures both. Reviews run one at a time, so a quick one waits for
any that came before it.

Undoing edits of 200 questions of the greatest length took 0.1 s. An undo's time also grows with how
many decisions its questions have had: with 30,000 on one, it took 0.04 s. It's refused after about
a second too.

With 20,000 members and 500,000 votes, most of them for ten members, listing the rings took 0.6 s.
slow/rings.py measures that. As many votes that were arranged to be slow took up to 5 s. The time for
those grows faster than the votes do, and the list fails after 30 s.

Each flagged group is compared with the clearances that name its first member. With 200 groups, and
10,000 clearances of 200 members that named all of those, the list took 1.3 s. A clearance of that
size takes about 30 KB of memory. Looking within a cleared group of 50 for a ring that's certain to be
flagged took up to 5 ms more.

### Data from older builds

This build opens what any older one saved, but take a backup before you upgrade. A build won't open
data that has something newer than itself: a ruling, a question's first text, a clearance, or a
proposal that counts a question's first tags.

What an older build saved differs in these ways:

- Builds from before rulings didn't keep a question's first title or body when an edit overwrote it.
  An undo that needs one gives `text_lost`. Such a decision can still be upheld, and members can still
  edit the question. Every other undo works on that data.
- A proposal that was saved before the first tags counted, even a pending one, is judged by just the
  tags that its question had then.
- An edit that was saved before unchanged parts were left out stays as it was sent. So text that it
  repeated still outlasts an undo of the edit that first set that text.
- A question that was edited before there was a limit of text counts toward that limit as it stood
  then, since its first text is gone.
- Members and topics keep names that would be refused today, and each such member keeps their own
  account.
- Nothing checks that it has the facts that are proved but aren't checked as the service runs.
