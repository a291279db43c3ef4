# Reviews

## 2027-01-08, after `reuse_answers`
All of this was tried on the built server.
- 1,200 openings with reuse, on random webs with circles, corrections and mixed spellings, against
  copying the answers by hand, with the stakes checked against exact equations. None differed.
- A stranger, an officer, another team, a lawyer who moved, eight repeats of one idempotency key at
  once, a kill and restart, and a clearance racing an answer. Nothing leaked or was lost.
- 6,000 odd names, which caused no panic, about 150 pairs of spellings, and the largest groups.

### Bugs
In 1 and 2, a matter has the first name as its client, and an intake names the second as its
opponent, with every answer "none". The right answer is one match, and 409 `unreviewed` on clearing.
**The program lists no match, and clears the intake with 200.**

1. **A typo in a legal form or a common word hides a client.** "Acme Trading Ltd" and "Acme Limted";
   "Globex Energy Corp" and "Globex Corporaton"; "Tyrell Energy Inc" and "Tyrell Holdngs". "Acme
   Limited" and "Globex Corporation" are found. NOTES.md says that a different spelling hides no
   conflict (rule 5), and that names are alike despite legal forms, extra words and typos.
2. **Punctuation inside a name hides a client whose name has another word.** "xAI Labs" and "X.AI";
   "Global Amazoncom" and "Amazon.com"; "ATT Mobility" and "AT & T"; "Banque D Or" and "D'Or". "XAI",
   "Amazoncom" and "AT&T" are found, and "X.AI" and "AT & T" do match plain "xAI" and "ATT". Rule 5
   says that periods between letters hide nothing that would be found without them, and NOTES.md
   that names are alike despite punctuation and extra words.
3. **A few open intakes for one large group take minutes to list, and 30 couldn't be listed.** Clear
   Sunfield against Rival, with 900 wholly owned subsidiaries named "Sunfield Solar Project Company
   0 Limited" to "… 899 Limited". Open three intakes for Sunfield with `reuse_answers`. Paging through
   one's 2,703 matches with `limit=200` took 193 s, at about 65 matches a page. It should take
   seconds, since one whole screening takes 5 s. With 20 open, each page took 39 s. With 30,
   `GET /intakes/:id/matches` got 504 after 60 s, so the officer can't get the ids that she has to
   review. NOTES.md puts that limit at about a million matches, and this has 27,000.

### For the owner to decide
These follow the ticket or the notes, but could hurt.
- **A reused intake can clear before the lawyer has checked it.** With the same parties it's
  `awaiting_decision` at once. If an officer clears it, her correction gets 409 `decided`.
- **Reuse leaves out some of what the firm knows.** An officer added the former name Pendant to
  Vandelay's matter. Vandelay's next intake had no Pendant, so it missed a matter against Pendant,
  and cleared. It also drops an owner who was given only in the last opponent's subsidiaries.
- **Reuse can bring in answers that are about someone else, or were abandoned.** A new client "John
  Smith" gets the last John Smith's answers. Answers about an owner whom a correction had cut off
  come back when that name is the new opponent, and no question is asked.
- **Replacing an owner takes two corrections if its own answer lists the client.** In the ticket's
  case 4, let Umbrella's subsidiaries be Northwind, 60%. Stark alone with 60% then gets `over_owned`,
  which doesn't name Umbrella. With 40% it's accepted, and Umbrella silently stays on the map at 3/5.
- **Cut-off answers use up the 1,000 names for good.** Reuse case 7's Top against Hooli, and correct
  Top's subsidiaries to none. The map has two entities, but two owners for Hooli get `too_large`.
- **Reuse can hold up every writer.** With a chain of 130 owners, another intake for that client
  cleared during the request. Another team's write then waited 5.7 s.
- **More names that don't match:** "JA Smith" and "John Andrew Smith", though "J.A. Smith" does;
  "Infosys Private Ltd" and "Infosys Systems Pvt Ltd", though "Infosys Private Limited" does;
  "トヨタ自動車" and "株式会社トヨタ自動車"; and the pairs that README.md lists.
- **Stakes that aren't added up aren't followed:** 15% each for "J. P. Morgan" and "J.P. Morgan", or
  a sister company of which each of a party's two equal owners holds 40%.
