# New Client Conflict Interview

Before a law firm takes a case, it has to check that it wouldn't be opposing one of its own clients.
This HTTP service does that check. It interviews a lawyer about who is behind each side, and
compares the answers with the firm's other cases. A compliance officer reviews what it finds, and
releases a decision. The lawyer sees that decision, and never another team's cases.

These words are used throughout:
- A **matter** is a case that the firm has taken on. It has a team and a list of parties.
- An **intake** is a lawyer's request to take on a new one. She names its clients and opponents, and
  is asked about their former names, owners and subsidiaries for as long as the stake stays
  significant. An officer then **clears** the intake, which makes it a matter, or **declines** it.
- An intake's **map** is every person and company that those answers tie to its parties, with their
  stakes. Each of them is an **entity**.
- A **prospect** is another intake that's undecided or was declined. It's compared too, since a firm
  owes confidence to those who consult it.
- A **match** is a possible conflict: an entity on the map has a name that's like one in a matter or
  a prospect. Only officers see matches, and each needs a **verdict** before the intake can clear.

## Running it
Build the server and start it, with a name and a password for its administrator:

    stet build
    ADMIN_NAME=root ADMIN_PASSWORD='a long password' tmp/main

It listens on `HOST` and `PORT` (127.0.0.1:8080), and keeps its data in `DATA` (data/).
`SIGNIFICANT_STAKE` (25%) is the smallest stake that new intakes follow.

This example takes one intake from its interview to its clearance. Run it in another shell, which
needs bash, curl and Python, while the server has no data yet. Each `#>` line shows what's printed.

```sh
url=127.0.0.1:${PORT:-8080}
api() { curl -s -X "$2" "$url$3" -H "Authorization: Bearer $1" ${4:+--json "$4"}; }
get() { python3 -c "import json, sys; print(json.load(sys.stdin)$1)"; }
enter() { api '' POST "$1" '{"name":"'"$2"'","password":"a long password"}' | get '["token"]'; }

# The administrator makes Olga a compliance officer, and Ann a lawyer.
root=$(enter /login root)
olga=$(enter /join olga)
ann=$(enter /join ann)
api $root PUT /staff/$(api $olga GET /me | get '["id"]') '{"role":"officer"}'
api $root PUT /staff/$(api $ann GET /me | get '["id"]') '{"role":"lawyer","team":"litigation"}'

# Olga records one of another team's matters.
api $olga POST /matters '{"title":"Merger","team":"corporate",
  "parties":[{"name":"Müller Holding GmbH","role":"client"}]}' | get '["title"]'
#> Merger

# Ann opens an intake, and is asked about its parties.
intake=/intakes/$(api $ann POST /intakes '{"title":"Acme v. Rival","parties":[
  {"name":"Acme","side":"client"},{"name":"Rival","side":"opponent"}]}' | get '["id"]')
api $ann GET $intake | get '["questions"][0]["text"]'
#> What other names has Acme gone by?

# She says who is behind Rival, and finishes the interview by answering "none" to the rest.
answer() { api $ann POST $intake/answers '{"topic":"'"$1"'","about":"'"$2"'",'"$3"'}' >/dev/null; }
answer owners Rival '"stakes":[{"name":"Midco","share":"60%"}]'
answer owners Midco '"stakes":[{"name":"Mueller AG","share":"2/3"}]'
for name in Acme 'Mueller AG'; do answer owners "$name" '"stakes":[]'; done
for name in Acme Rival Midco 'Mueller AG'; do
  answer former_names "$name" '"names":[]'
  answer subsidiaries "$name" '"stakes":[]'
done
api $ann GET $intake | get '["status"]'
#> awaiting_decision

# Olga sees a match: Mueller AG holds 2/5 of the opponent, and its name is like a client's.
match() { api $olga GET $intake/matches | get '["items"][0]'"$1"; }
match '["entity"]["ties"][0]["stake"]'
#> 2/5
match '["likenesses"][0]["in_matter"]'
#> Müller Holding GmbH

# She can't clear the intake until she has reviewed that.
api $olga POST $intake/decision '{"outcome":"cleared"}' | get '["error"]'
#> unreviewed
api $olga POST $intake/reviews '{"matches":["'$(match '["id"]')'"],"verdict":"no_conflict",
  "note":"The two companies are unrelated."}'
api $olga POST $intake/decision '{"outcome":"cleared","message":"Go ahead."}' | get '["outcome"]'
#> cleared

# Ann gets the decision and its message.
api $ann GET $intake | get '["decision"]["message"]'
#> Go ahead.
```

## Routes
Anyone who can reach the server may create an account. It can do nothing until the administrator
gives it a post, as a lawyer in one team or as a compliance officer. A lawyer sees only her own
team's intakes and matters, an officer sees them all, and the administrator sees none.

| Who | Route | Body, or what it returns |
|-|-|-|
| Anyone | `POST /join`, `POST /login` | `name`, `password`. Returns a bearer `token` |
| Signed in | `GET /me`, `POST /logout` | |
| Administrator | `GET /staff` | Every account, and its post |
| | `PUT /staff/:id`, `DELETE /staff/:id` | `role`: `officer`, or `lawyer` with a `team` |
| Lawyer | `POST /intakes` | `title`, `parties` of `name` and `side` (`client` or `opponent`), and `reuse_answers` (false) |
| | `POST /intakes/:id/answers` | `about` and `topic`: `former_names` with `names`, or `owners` or `subsidiaries` with `stakes` of `name` and `share` |
| | `PUT /intakes/:id/parties` | `parties` |
| Lawyer or officer | `GET /intakes?status=` | `interviewing`, `awaiting_decision`, `cleared` or `declined` |
| | `GET /intakes/:id` | The open questions, answers, map and decision |
| | `GET /matters`, `GET /matters/:id` | |
| Officer | `POST /matters` | `title`, `team`, and `parties` of `name`, `former_names` and `role` (`client`, `opponent`, `client_affiliate`, `opponent_affiliate` or `other`) |
| | `PUT /matters/:id` | The same, and the `revision` that was read |
| | `GET /intakes/:id/matches?unreviewed=true` | Each match, with its `source`, stakes and paths, and the counts `total`, `unreviewed` and `standing_conflicts` |
| | `POST /intakes/:id/reviews` | `matches` (ids), `verdict` (`no_conflict`, `waived` or `conflict`), `note`, and `withdraws` to end a conflict |
| | `GET /intakes/:id/reviews?standing=true` | Every verdict, with a match id's oldest first, its match's `source`, and whether it's a `standing` conflict |
| | `POST /intakes/:id/decision` | `outcome` (`cleared` or `declined`), a `message` for the lawyer, and `keep_prospect` (true) for a decline |

A lawyer's writes return the questions that are still open. An empty list answers "none", and
answering again corrects an answer. A share is text, such as `"12.5%"` or `"1/3"`. Lists take
`limit`, and `from`, which is the last page's `next`. NOTES.md has the finer rules.

## Verdicts
An officer reviews a match as `no_conflict`, `waived` or `conflict`. The first two settle it, but
they lapse if what she saw changes: the intake's named parties, the entity's names, stakes or paths,
or the matter or prospect. The match then has a new id, and needs reviewing again. NOTES.md says
exactly when.

A `conflict` stands through all of those, and the intake can't clear until an officer withdraws it.
To do that, find its id in `GET /intakes/:id/reviews?standing=true`, and review that id as
`no_conflict` or `waived` with `"withdraws": true`. Both verdicts stay on record.

## Prospects
An intake is compared with the matters and prospects of every team, even after it's decided. A
match's `source` says what it's with, and `matter` gives that one's id, title and team.

| `source` | What it is | Who counts |
|-|-|-|
| `matter` | A matter, which includes a cleared intake | Every party |
| `pending` | An undecided intake | Everyone on its map, in the role they'd have if it cleared now |
| `declined` | A declined intake | Its clients and their affiliates |

Decline a duplicate or a mistake with `"keep_prospect": false`, and it counts against no other.
That's as final as the rest of the decision. Two intakes that match each other each need their own
reviews.

## Repeat clients
Open an intake with `"reuse_answers": true`, and it starts from the one that your team last had
cleared for its first-listed client. Each question that comes up gets that intake's answer, if it
has one, and the reply lists the rest. Read the answers in `GET /intakes/:id`, and correct what has
changed by answering again. The new intake needs its own reviews and its own decision.

Every reply that gives the intake's questions has `reused_from`, the earlier intake's id. If there
was no earlier intake, that's absent, and the interview starts with no answers. Another team's
intakes are never reused.

## Which names are alike
Every name and former name on the map is compared, whatever its stake or its side. Names are alike
despite case, accents, punctuation, word order, initials, extra words in one of them, and typos: one
in a word of 4 to 7 letters, and two in a longer one.

They're also alike if they would be with any of these left out of either, so long as that leaves
something.
- **Titles** at the start: Mr, Mrs, Ms, Miss, Dr, Prof, Sir and Dame.
- **Suffixes** at the end: Jr, Sr, II, III, IV and Esq.
- **Remarks:** anything inside a pair of round brackets.
- **Legal forms** at the end, whatever their accents or punctuation: A/S, Aktiengesellschaft, ApS,
  ASA, Bhd, Ltda, Oyj, PC, PLLC, Private Limited, Pvt Ltd, S.A. de C.V., Sdn Bhd, Société Anonyme,
  Sp. z o.o. and s.r.o. These others are also passed over anywhere in a name: AB, AG, BV, Co,
  Company, Corp, Corporation, GmbH, Inc, Incorporated, KG, KK, Limited, LLC, LLP, LP, Ltd, NA, NV,
  Oy, plc, Pte, Pty, SA, SARL, SAS, SE, SpA and Srl. So are "and", "group", "holding", "holdings",
  "of" and "the".

Two names that end in the same legal form, of those from A/S to s.r.o., are alike only if they are
with it left out of both. So "Allegro Sp. z o.o." doesn't match "Orlen Sp. z o.o.".

Any other title, suffix or legal form counts as an ordinary word, so "Rev. Jane Doe" doesn't match
"Jane M. Doe". Give the name without it as a former name.

Single letters with periods between them, as in "I.B.M." or "I. B. M.", count both as initials and
as the word that they spell. Words that a hyphen or an ampersand links, as in "Wal-Mart" or "AT&T",
count as one word too, unless they're all single letters. Assn, Assoc, Bros, Intl, Mfg, Mgmt, Natl
and Svcs count both as they're written and as Association, Associates, Brothers, International,
Manufacturing, Management, National and Services. Assoc also counts as Association.

Two or three neighboring words count as one word of the other name if together they spell it
exactly, whatever divides them, unless they're all single letters. So "Xiao Ming Wang" matches "Wang
Xiaoming", though not "Wang Xiaomin".

A word that's one typo from Company, Corporation, Holding, Holdings, Incorporated or Limited, and
has the same first letter, counts both as it's written and as that word. So "Acme Limted" matches
"Acme Trading Ltd". Any other typo in a word that's passed over makes an ordinary word, so "Acme
Lmted", "Acme Kimited" and "Acme Grop" don't.

## Replacing the administrator
Restart with a new `ADMIN_PASSWORD`, and an `ADMIN_NAME` that no account has, in any case. The
earlier one then gets 403 from `/staff`, even with a token from before. The posts that they gave
stay, so look through `GET /staff`. Naming an earlier administrator again brings them back, with
their first password and any live tokens. With no `ADMIN_NAME`, or one that someone has joined with,
nobody is the administrator.

## Upgrading
Back up the data folder first, since an earlier release may not be able to read what a later one
saves. Saved data opens by itself, but officers may have more to do, depending on the old release.
- **If it found fewer names alike,** as any with a `likeness_version` below 2 did, every match of an
  undecided intake gets a new id. Those need reviewing again, and their conflicts stand under the
  old ids.
- **If it had no prospects,** the saved undecided and declined intakes all become prospects, so
  other intakes may gain matches to review.
- **If it kept only one way of writing each entity's name,** clearing an intake may get 409
  `outdated_map`. Have the lawyer send any answer again. An intake that had already cleared never
  gains the missing names, so amend its matter by hand.

## Limits
**Some names are missed.** A conflict whose names aren't found alike makes no match, and doesn't
stop an intake from clearing. Different scripts, nicknames and acronyms aren't matched, and nor are
these pairs. Give one form as a former name of the other.

| This | Doesn't match this |
|-|-|
| JA Smith | John Andrew Smith, though "J.A. Smith" does |
| Doe, Dr. Jane | Jane M. Doe |
| Smith Jr., John | John A. Smith |
| Mr and Mrs John Smith | John A. Smith |
| St. Jude Medical | Saint Jude Medical |
| Meta (formerly Facebook) | Facebook Ireland Ltd |
| Infosys Private Ltd | Infosys Systems Pvt Ltd |
| Matti Hämäläinen | Matti Haemaelaeinen |
| Þór | Thor |
| Acme℠ | Acme Labs |
| 华为 | 华为技术有限公司, since a beginning needs four characters |
| トヨタ自動車 | 株式会社トヨタ自動車 |

**Write each entity one way, or its stakes won't add up.** "J. P. Morgan" and "J.P. Morgan" are two
entities, as are "Acme Ltd" and "Acme Limited", or "O'Neil" with a straight and a curly apostrophe.
So 15% under each name doesn't make 30%, and neither is followed. Periods are ignored, so "Fund 1.1"
and "Fund 11" are one entity.

**Nobody is asked about some owners.** The interview doesn't ask who is behind a holder that's too
small to follow, even if five of them own 20% each. Nor does it ask who else owns a subsidiary or a
sister company, such as the other half of a joint venture. A lawyer who knows can't say so, since
that answer gets 409 `not_asked`.

**Check reused answers at once.**
- With the same parties, the intake is `awaiting_decision` as soon as it opens. An officer can clear
  it before the lawyer has read it, and it's then too late to correct.
- Reuse leaves out what an officer has added to the matter since, such as a former name. It also
  leaves out an owner who was given only among the last opponent's subsidiaries.
- It goes by name, so a new John Smith gets the last one's answers. It can also bring back answers
  about someone whom a correction had cut off.

**Changes erase what they replace.** If a lawyer replaces an intake's parties, the earlier ones no
longer count against other intakes. The same goes for a party that an amendment drops from a matter,
and no route shows an earlier revision. But a holding that two answers give stays on the map until
both are corrected.

**A new matter warns of nothing,** even if an intake against its client has just cleared.

**No password can be changed,** and a new `ADMIN_PASSWORD` for the same administrator is ignored.
The administrator has to take care with posts: a stranger can join under a name that looks just like
a colleague's, and a lawyer who is made an officer can clear her own intake.

**Don't move or replace the data folder while the server runs,** since that can lose saved changes.

**Sizes and times**
- An intake has at most 1,000 names and 4,000 stated stakes, which include those in answers that a
  correction has cut off. A matter has at most 10,000 parties, and a request's body 2 MB, so a
  matter with very long names fits fewer. A share's numbers fit in 64 bits.
- An answer gets 422 `too_tangled` if the exact arithmetic would pass a fixed budget. That can take
  as few as 24 companies that hold each other's shares, or 500 owners of a party that has 500
  subsidiaries.
- Comparing an intake has to end within 60 seconds, and find no more than about a million matches.
  Otherwise it can't be reviewed or cleared, but can still be declined. Each page of matches
  compares it again.
- Comparing 1,000 names with 100,000 takes 4 to 8 seconds, but similar names are much slower. A
  prospect with 1,000 long names that are all like the intake's takes about 7 seconds by itself.
  With 20 open intakes for one group of 900, each page takes most of a minute. With 30, their
  matches get 504 and clearing gets 503.
- Names that share a split or hyphenated word take 5 to 25 times as long, so 1,000 against 10,000
  take 4 to 20 seconds. Thousands that each have a dozen titles or remarks can take over 30. A
  thousand that each end in all 16 legal forms from A/S to s.r.o. get 507 `over_memory`.
- Reusing answers takes under 0.1 seconds for 997 direct subsidiaries, but up to about 20 for a
  chain of 600 to 1,000 companies. After 60 seconds it gives up, and opens nothing. Other writers
  wait for it only if the intake to reuse changes meanwhile, as when a newer one clears.

## What's proved and what's tested
`stet prove` checks the proofs, and `stet test --scripts` runs the tests. The proofs take the
store's word for how its tables work, are about calls that don't panic, and say nothing of time or
memory. They rest on three things that are **only tested: which names are alike, which names are one
entity, and when a verdict lapses.**

**Proved**
- **Clearing.** No route clears an intake that has an open question, an outdated map, a standing
  conflict, or an unsettled match with the matters and prospects as they then stand. A cleared
  intake becomes a matter of its team, with every name on its map.
- **Deciding.** An officer can always decline an undecided intake. She can clear one that has none
  of those obstacles, unless it, its matches or any matter changes meanwhile.
- **Matches.** There's one for each entity and each matter or prospect that have names alike, and no
  other. An undecided intake counts with its whole map, and a declined one that's kept with just its
  clients and their affiliates.
- **Verdicts.** One that's accepted becomes the latest under just the ids that were named, and ends
  no conflict without `withdraws`. One on an undecided prospect settles nothing once that is
  decided.
- **The interview.** An answered question is never asked again, and working through an answer always
  ends. Accepted parties, answers and matters are saved whole.
- **The map.** It has each named party, each former name and subsidiary that was given for anyone on
  it, and each owner that was given for anyone with a stake in a party. Each is there as it was
  written, or in a form that has the same matches.
- **Fractions.** Adding, multiplying and comparing two is exact. That reducing one loses nothing is
  checked on every call.
- **Reuse.** Looking up a client finds the team's last cleared intake for it. Each answer that's
  chosen is the earlier answer to that very question. Opening an intake changes no other, and no
  review.
- **Privacy.** A lawyer's replies about one intake or matter don't depend on any review, or on other
  teams' cases. Her lists have only her team's cases, and the officers' routes give her one fixed
  refusal. This trusts each handler to pass the real caller, and says nothing of timing.
- **Who changes what.** Only the present administrator gives or ends a post. Only an officer records
  a matter, reviews or decides, and only its own team revises an intake. No intake, matter or review
  is removed, and no review or decided intake changes. These are also checked at every change.

**Only tested**
- Reading a share, combining shares along chains and circles, and so each entity's stake, path and
  role.
- Which questions the stakes call for, and that whole interviews end.
- Which parties, answers and verdicts are accepted, and what the lists of matches and reviews show.
- That a new intake looks up its first-listed client, saves just the answers that a lawyer would
  copy, and gains nothing by the earlier verdicts.
- That other teams' cases don't affect a lawyer's cursors or the order of her pages, and that one
  who moves or leaves gets nothing of her old team's by repeating or racing a request.
- Finding the account that `ADMIN_NAME` names, and who may list the staff.
- Races, crashes, upgrades, the largest inputs and the example above.
