# Reviews

## 2027-01-08, after `reuse_answers`
All of this was tried on the built server.
- 1,200 openings with reuse, on random webs with circles, corrections and mixed spellings, against
  copying the answers by hand, with the stakes checked against exact equations. None differed.
- A stranger, an officer, another team, a lawyer who moved, eight repeats of one idempotency key at
  once, a kill and restart, and a clearance racing an answer. Nothing leaked or was lost.
- 6,000 odd names, which caused no panic, about 150 pairs of spellings, and the largest groups.

### Bugs
In 1 and 2, a matter has the first name as its client, and an intake names the second as its
opponent, with every answer "none". The right answer is one match, and 409 `unreviewed` on clearing.
**The program lists no match, and clears the intake with 200.**

1. **A typo in a legal form or a common word hides a client.** "Acme Trading Ltd" and "Acme Limted";
   "Globex Energy Corp" and "Globex Corporaton"; "Tyrell Energy Inc" and "Tyrell Holdngs". "Acme
   Limited" and "Globex Corporation" are found. NOTES.md says that a different spelling hides no
   conflict (rule 5), and that names are alike despite legal forms, extra words and typos.
2. **Punctuation inside a name hides a client whose name has another word.** "xAI Labs" and "X.AI";
   "Global Amazoncom" and "Amazon.com"; "ATT Mobility" and "AT & T"; "Banque D Or" and "D'Or". "XAI",
   "Amazoncom" and "AT&T" are found, and "X.AI" and "AT & T" do match plain "xAI" and "ATT". Rule 5
   says that periods between letters hide nothing that would be found without them, and NOTES.md
   that names are alike despite punctuation and extra words.
3. **A few open intakes for one large group take minutes to list, and 30 couldn't be listed.** Clear
   Sunfield against Rival, with 900 wholly owned subsidiaries named "Sunfield Solar Project Company
   0 Limited" to "… 899 Limited". Open three intakes for Sunfield with `reuse_answers`. Paging through
   one's 2,703 matches with `limit=200` took 193 s, at about 65 matches a page. It should take
   seconds, since one whole screening takes 5 s. With 20 open, each page took 39 s. With 30,
   `GET /intakes/:id/matches` got 504 after 60 s, so the officer can't get the ids that she has to
   review. NOTES.md puts that limit at about a million matches, and this has 27,000.

### For the owner to decide
These follow the ticket or the notes, but could hurt.
- **A reused intake can clear before the lawyer has checked it.** With the same parties it's
  `awaiting_decision` at once. If an officer clears it, her correction gets 409 `decided`.
- **Reuse leaves out some of what the firm knows.** An officer added the former name Pendant to
  Vandelay's matter. Vandelay's next intake had no Pendant, so it missed a matter against Pendant,
  and cleared. It also drops an owner who was given only in the last opponent's subsidiaries.
- **Reuse can bring in answers that are about someone else, or were abandoned.** A new client "John
  Smith" gets the last John Smith's answers. Answers about an owner whom a correction had cut off
  come back when that name is the new opponent, and no question is asked.
- **Replacing an owner takes two corrections if its own answer lists the client.** In the ticket's
  case 4, let Umbrella's subsidiaries be Northwind, 60%. Stark alone with 60% then gets `over_owned`,
  which doesn't name Umbrella. With 40% it's accepted, and Umbrella silently stays on the map at 3/5.
- **Cut-off answers use up the 1,000 names for good.** Reuse case 7's Top against Hooli, and correct
  Top's subsidiaries to none. The map has two entities, but two owners for Hooli get `too_large`.
- **Reuse can hold up every writer.** With a chain of 130 owners, another intake for that client
  cleared during the request. Another team's write then waited 5.7 s.
- **More names that don't match:** "JA Smith" and "John Andrew Smith", though "J.A. Smith" does;
  "Infosys Private Ltd" and "Infosys Systems Pvt Ltd", though "Infosys Private Limited" does;
  "トヨタ自動車" and "株式会社トヨタ自動車"; and the pairs that README.md lists.
- **Stakes that aren't added up aren't followed:** 15% each for "J. P. Morgan" and "J.P. Morgan", or
  a sister company of which each of a party's two equal owners holds 40%.

## 2027-01-08, second review
This looked where the one above didn't, on the same code. Its three bugs are still open.
- 7,800 random steps of answers, changed parties, amendments, verdicts, withdrawals and decisions in
  two teams, against a model of the matches, verdicts and refusals to clear. None differed.
- 30,000 pairs of alike names with titles, suffixes, legal forms, remarks and periods added, which
  all stayed alike. About 160 more pairs by hand, in several scripts.
- Eight writers on one intake and one matter through 15 kills, which lost nothing. A second server,
  a linked data folder, and damaged or missing files.
- Odd shares and JSON, other teams' cursors, and a repeat whose reply is over 1 MB. The log had no
  party's name. Screening against 500,000 names took 2 s for 30 names, and 20 to 26 s for 990.

### Bugs
In 1 and 2, a matter has one name as its client, and an intake names the other as its opponent, with
every answer "none". The right answer is one match, and 409 `unreviewed` on clearing. **Either way
round, the program lists no match, and clears the intake with 200.**

1. **A listed abbreviation hides a client whose name is alike as it's written.**
   - "American Bar Association" and "American Bar Assoc.", though "… Asso." and "… Associ." match.
   - "Warner Bros." and "WarnerBros", though "Warner Brothers" and "WarnerBrothers" match.
   - "Acme Mgmt" and "Acme Mgt"; "Smith Bros" and "Smith Bors"; "Peter Bross" and "Peter Bros".
     Each is one typo in a word of four or five letters, and "Peter Gross" does match "Peter Gros".

   NOTES.md says that names that are alike just as they're written are always alike (rule 7).
2. **Word order hides a client if one name splits a word.** "Wang Xiaoming" and "Xiao Ming Wang",
   though "Wang Xiao Ming" and "Xiaoming Wang" are both found. "Kim Min Jun" and "Minjun Kim" have no
   match either, nor do "Mary Ann Smith" and "Smith, Maryann". NOTES.md says that names are alike
   despite word order.
3. **A match can show the weaker of two nearly equal chains.** This is minor. Umbrella is a matter's
   client. The opponent Rival's owners are Petty, `9999999/20000000`, and then Major,
   `10000001/20000000`, which is half plus one share. Umbrella owns 100% of each. NOTES.md says that
   the path is the strongest chain, so it should go through Major. It goes through Petty.

### For the owner to decide
These follow the notes or come from the store, but could hurt.
- **Cross-holdings among 24 companies are too tangled.** Top owns 30% of each of Firm 0 to Firm 22.
  Firm n owns 1.01% of Top, and 2.17%, 1.43% and 3.09% of Firms n+1, n+3 and n+7, counting round. The
  last of those answers gets 422 `too_tangled` after 0.2 s, so the intake can't clear with its true
  answers. That's 115 stakes of the 4,000 allowed, and the notes' example has 1,000 companies.
- **A lawyer can't give an owner whom she isn't asked for.** The opponent owns half of a joint
  venture, and she knows who owns the rest. That answer gets 409 `not_asked`. So does one about who
  is behind the opponent's five 20% holders, even if our client owns them all. That intake cleared.
- **A lawyer can erase a prospect.** Ann's pending intake for Globex held up Bob's against Globex.
  She replaced its parties, and his then cleared with no review. Likewise, an amendment can drop a
  matter's client, who then no longer counts, and no route shows the earlier revision.
- **Recording a matter warns of nothing.** One for Wonka got a plain 201 just after an intake against
  Wonka had cleared. That intake then lists the match, but a `conflict` verdict gets 409 `decided`.
- **Punctuation joins or splits entities without warning.** "Fund 1.1" and "Fund 11" are one, so the
  second gets the first's owners. "O'Neil Capital" and "O’Neil Capital", with a curly apostrophe, are
  two, so 15% under each isn't followed.
- **More names that don't match:** "Matti Hämäläinen" and "Matti Haemaelaeinen"; "St. Jude Medical"
  and "Saint Jude Medical"; "Facebook Ireland Ltd" and "Meta (formerly Facebook)"; "John A. Smith"
  and "Mr and Mrs John Smith"; "Acme Labs" and "Acme℠", though "Acme™" does.
- **No password can be changed, and no administrator removed.** A new `ADMIN_PASSWORD` is ignored.
  After a restart with a new `ADMIN_NAME`, the old administrator still made a lawyer an officer.
- **A stranger can join as "оlga", with a Cyrillic о,** which looks just like the officer's name to
  whoever gives out posts. And a lawyer who is made an officer can clear her own intake.
- **Moving or cutting the data files can lose saved matters.** With the folder swapped for a copy
  while the server ran, one more matter got 201 and was gone after a restart. Later writes got 503.
  With the journal cut short after a kill, the server starts without the lost matters, and only logs
  it. After a clean stop, it refuses to start.
