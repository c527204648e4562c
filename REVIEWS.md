# Reviews
These are as they were written. Their three bugs have since been fixed, and so have items 2 and 11, except that `If-Match` is still ignored.

## 2027-01-09, second review, at 66fc813
I looked where the review below didn't, and found two bugs. Both need a very large series, and neither loses data. Everything here was seen on the built program, on Postgres 15. The code hasn't changed since that review, so its bug and its questions are still open.

### Bug 1: a frozen copy can hold up a large series for as long as it stays frozen
**Input.** Run two copies on one database, with a series of 200,000 captions. Send a change to the first copy, and stop it with SIGSTOP while Postgres is sending it the captions. Then send `PATCH /series/:id/speakers/3` to the second copy.

That moment is short, and I hit it twice in some 150 random freezes at 100,000 to 200,000 captions. To hit it every time:
1. In psql, run `begin; lock table caption;`.
2. Send the change to the first copy, wait a second, and stop that copy.
3. End the psql session.

**The right answer** is 200, after 30 seconds at most. README.md says of copies, "One that freezes in the middle of a change holds up that series for 30 seconds." That's what happened when I froze it between two statements.

**What it did.** Each try waited 30 seconds and got 503, until I resumed the frozen copy after five minutes. The series could still be read. It happened at 100,000 captions too, but not at 80,000. That was over loopback, and the size may differ on a real network.

### Bug 2: a merge within the limits can be accepted, but not previewed
This takes very unusual names, so it's minor.

**Input.** In a series whose palette is white alone:
1. Add speakers 1, 2 and 3. Their names are U+20001, U+20002 and U+20003, each repeated 60 times. Those are Chinese characters that take four bytes.
2. Upload 40 episodes of 100 scenes. Each scene has 49 captions of speaker 2's, and one of speaker 3's.
3. Propose `{"type": "merge", "from": 2, "into": 1}`, and ask for its preview.

**The right answer** is the first page. SPEC.md says that editors can preview every affected caption, and README.md allows 200,000 captions and names of 60 characters.

**What it did.** It replied 507, "this needs more than a request's memory limit of 268435456 bytes: ask for less at a time", even with `?limit=1`. The accept then got 200. Names of 57 such characters fail too. Those of 56 work, and so do 60 Latin, Cyrillic or common Chinese ones.

### For the owner to decide
Each of these could hurt a user, but you could fairly have wanted it. They're numbered on from the review below.

9. **Retiming an episode can show a name before its reveal.** Ann's reveal was at 2,000 ms, and her line at 0 was labeled "Woman". A captioner uploaded the episode with everything 10 seconds later, as for an added recap. The reveal stayed where it was, so that line was labeled "Ann", with a 200 and no warning.
10. **A captioner can do by an upload what a merge is refused for.** Merging the masked voice into `{"alias": "Ann"}` got `spoiler`. A captioner then uploaded the episode with that line given to Ann, and it was labeled "Ann" three episodes before the reveal. No editor saw it.
11. **A deletion can't be guarded against a later change.** A captioner's `DELETE` with a stale `revision`, in the body or the query, got 200 and removed the newer captions for good. An upload also ignores `?revision=0` and `If-Match`, and overwrites.
12. **A mistaken merge is hard to undo.** Once it's accepted, no route says which captions were `from`'s, or what their alias and name were. The proposal has only the two numbers.
13. **Changes that wait for one series hold up the others.** With 20 of them waiting behind a frozen copy, the WebVTT of another series took 30 seconds on the healthy copy. With no freeze, 40 uploads at once to a full series held it up for 3 seconds.
14. **`/healthz` says "ok" while the database can't be reached,** and a read gets 503. So a load balancer would keep using a copy that's cut off.
15. **More spellings pass for a hidden name,** beyond item 5. A merge labeled the masked lines "サクラ" for "さくら", "張偉" for "张伟", and "عـلي" (stretched by U+0640) for "علي". While "Ann Lee" is hidden, a bystander can be "Ann Lee™", though not "Ann Lee®".
16. **A fetched episode can't be sent back as it is.** It gets 400 for `captions[0].id`. README.md's "Editing a copy of an episode" doesn't say which fields to take out.

For whoever fixes the apostrophes: 34 more marks get "Ann Lee" past the check when they stand between its words, as `´` does. They include `¨`, `¯`, `¸`, `˜`, `΄`, `᾽`, `゛` and `‾`.

### What I tried, and found right
- Upgrades from databases that the builds at 5af11ba and 6d932df had filled. Captions, tokens, open proposals and an `Idempotency-Key` carried over, an old copy of an episode was stale, broken names could be mended, and the old builds then wouldn't start.
- Six uploaders, with the database's connections cut 62 times in 25 seconds. Each of 6,360 uploads was saved exactly once. The server also came back by itself after an outage.
- Two accepts, a reject and two previews of one proposal at once, 200 times. Exactly one decision won, and each preview was whole or got `decided`.
- Some 7,000 pairs of a letter and its other case or Unicode form, all of which were noticed in a hidden name. I also put each of 8,755 marks, symbols and spaces after a name and inside it, which is how I found those above.
- A full series added to four databases whose statistics knew only small ones. No upload, preview or accept took over 1.4 s. Forty of the largest previews at once took 4 s, and all 196 pages of one took 39 s.
- A proposal reached through another series, partial and empty edits, a caption listed three times in a split, and a NUL in a title or an account's name.

## 2027-01-09, at f53e506
I found one bug. Everything here was seen on the built program, on Postgres.

### Bug: two ways of typing an apostrophe get a hidden name past the checks
They are `ʼ` (U+02BC, an apostrophe that's common in Ukrainian text) and `´` (U+00B4, often typed for one on German, Spanish and Portuguese keyboards).

**Input.** In a series whose palette is white alone:
1. Add speaker 1, `{"alias": "Mr O\u02bcBrien", "name": "O'Brien"}`, speaker 2, `{"alias": "Bo"}`, and speaker 3, `{"alias": "Masked voice", "revealed_at": {"episode": 5, "at_ms": 0}}`.
2. Upload episode 2, with one scene of speakers 3 and 2.
3. Propose `{"type": "merge", "from": 3, "into": 1}`, and accept it.

**The right answer** is 409 `spoiler`, as it is when the alias has `'`, `’` or `` ` ``. SPEC.md says that a merge never displays a name before its reveal. README.md says that punctuation doesn't count when names are compared, and this isn't among the things that it says aren't noticed.

**What it did.** The merge went through, and episode 2's WebVTT has `<c.white>Mr OʼBrien: Hi.</c>`, three episodes before the reveal.

These go through too, and each label is then shown:
- The same merge, with the alias "Марʼяна" (U+02BC) and the name "Мар'яна", or with the alias "Mr OBrien" and the name "O´Brien" (U+00B4).
- A disguise called "OʼBrien in a mask" (U+02BC), of a character called "O'Brien".
- A bystander called "O´Brien's mother", with either mark, while the name "O'Brien" is hidden.
- "O'Brien", "O´Brien" and "OʼBrien" as three speakers, who then share a color in one scene. The second and third should get `same_label`.

### For the owner to decide
Each of these could hurt a user. README.md or NOTES.md allows most of them, so I don't count them as bugs. Where one seems deliberate, is it still what you want?

1. **A hidden name passes with its words in another order, or with one in between.** While "Ann Lee" is hidden, her alias can be "Lee, Ann", and a voice that's merged into her with the same reveal is labeled so. A bystander can be "Ann M. Lee". README.md didn't name this gap.
2. **In a series whose stored names already break the rules, a pin can bring a spoiler out.** I stored `{"alias": "TJ", "name": "T.J."}` with a later reveal by SQL, as an older build could have, and pinned him to white. His captions had no label. Pinning his scene partner to white got 200, and labeled them "TJ". A change of palette is refused there for just that risk. A stricter comparison, as the bug above needs, can put more series in that state.
3. **A disguise can have the words that viewers know its character by.** The character is "The Baker", whose name "Ann Lee" is hidden until episode 9. "Baker in a mask" is accepted as her disguise, and is shown before its reveal in episode 5.
4. **A disguise gets its character's color very easily.** With Ann, Bo and a masked voice in the default palette, where each of the two only talks to Bo, both are white with no label. So the masked lines look just like Ann's, and nothing warns of it.
5. **A merge still shows a part of a name, or a near spelling.** The masked lines were labeled "Ann" for "Ann Lee" when she already had the voice's reveal, "Annie" for "Ann Lee" and "ZOE" for "Zoë". README.md lists those three, but not these, which also pass: "Ka'iulani" for "Kaʻiulani", Arabic "علي" for Persian "علی", and "Аnn" with a Cyrillic А for "Ann".
6. **A pinned speaker's captions can change color.** A voice that's pinned to green turns its character's white from the reveal on, once it's made a disguise or merged into one.
7. **An upload with no `revision` undoes an accepted split,** with a 200 and no warning.
8. **Two people who speak at the same moment can look alike,** if their captions have different scene numbers. Both were white, with no label.

### What I tried, and found right
- 6,000 random changes of every kind, against a model of my own that takes its rules from README.md and NOTES.md. For each that went through, I compared colors, labels, words, timings and `recolored`, and every page of its preview with what the accept did. Each refusal changed nothing.
- Ten callers on three copies of the server for a minute, with one copy killed every 4 seconds and lost requests repeated by their `Idempotency-Key`. There was no 500, no change was lost or made twice, and every read of an episode at one revision was the same.
- Strangers, captioners doing an editor's work, a replaced token on a second copy, and a key that's reused by another caller, body or series.
- Misspelled, repeated and null fields, extreme ids, bad pages, and captions that look like WebVTT or have odd spaces and line ends.
- The largest sizes. Accepting a merge or a split of 196,000 captions of 500 characters took 3.4 s. With 2,000 speakers who have the longest names, and 200,000 captions, no change took over 0.4 s alone.
