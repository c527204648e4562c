# Reviews

## 2027-01-09, at f53e506
I found one bug. Everything here was seen on the built program, on Postgres.

### Bug: two ways of typing an apostrophe get a hidden name past the checks
They are `ʼ` (U+02BC, an apostrophe that's common in Ukrainian text) and `´` (U+00B4, often typed for one on German, Spanish and Portuguese keyboards).

**Input.** In a series whose palette is white alone:
1. Add speaker 1, `{"alias": "Mr O\u02bcBrien", "name": "O'Brien"}`, speaker 2, `{"alias": "Bo"}`, and speaker 3, `{"alias": "Masked voice", "revealed_at": {"episode": 5, "at_ms": 0}}`.
2. Upload episode 2, with one scene of speakers 3 and 2.
3. Propose `{"type": "merge", "from": 3, "into": 1}`, and accept it.

**The right answer** is 409 `spoiler`, as it is when the alias has `'`, `’` or `` ` ``. SPEC.md says that a merge never displays a name before its reveal. README.md says that punctuation doesn't count when names are compared, and this isn't among the things that it says aren't noticed.

**What it did.** The merge went through, and episode 2's WebVTT has `<c.white>Mr OʼBrien: Hi.</c>`, three episodes before the reveal.

These go through too, and each label is then shown:
- The same merge, with the alias "Марʼяна" (U+02BC) and the name "Мар'яна", or with the alias "Mr OBrien" and the name "O´Brien" (U+00B4).
- A disguise called "OʼBrien in a mask" (U+02BC), of a character called "O'Brien".
- A bystander called "O´Brien's mother", with either mark, while the name "O'Brien" is hidden.
- "O'Brien", "O´Brien" and "OʼBrien" as three speakers, who then share a color in one scene. The second and third should get `same_label`.

### For the owner to decide
Each of these could hurt a user. README.md or NOTES.md allows most of them, so I don't count them as bugs. Where one seems deliberate, is it still what you want?

1. **A hidden name passes with its words in another order, or with one in between.** While "Ann Lee" is hidden, her alias can be "Lee, Ann", and a voice that's merged into her with the same reveal is labeled so. A bystander can be "Ann M. Lee". README.md didn't name this gap.
2. **In a series whose stored names already break the rules, a pin can bring a spoiler out.** I stored `{"alias": "TJ", "name": "T.J."}` with a later reveal by SQL, as an older build could have, and pinned him to white. His captions had no label. Pinning his scene partner to white got 200, and labeled them "TJ". A change of palette is refused there for just that risk. A stricter comparison, as the bug above needs, can put more series in that state.
3. **A disguise can have the words that viewers know its character by.** The character is "The Baker", whose name "Ann Lee" is hidden until episode 9. "Baker in a mask" is accepted as her disguise, and is shown before its reveal in episode 5.
4. **A disguise gets its character's color very easily.** With Ann, Bo and a masked voice in the default palette, where each of the two only talks to Bo, both are white with no label. So the masked lines look just like Ann's, and nothing warns of it.
5. **A merge still shows a part of a name, or a near spelling.** The masked lines were labeled "Ann" for "Ann Lee" when she already had the voice's reveal, "Annie" for "Ann Lee" and "ZOE" for "Zoë". README.md lists those three, but not these, which also pass: "Ka'iulani" for "Kaʻiulani", Arabic "علي" for Persian "علی", and "Аnn" with a Cyrillic А for "Ann".
6. **A pinned speaker's captions can change color.** A voice that's pinned to green turns its character's white from the reveal on, once it's made a disguise or merged into one.
7. **An upload with no `revision` undoes an accepted split,** with a 200 and no warning.
8. **Two people who speak at the same moment can look alike,** if their captions have different scene numbers. Both were white, with no label.

### What I tried, and found right
- 6,000 random changes of every kind, against a model of my own that takes its rules from README.md and NOTES.md. For each that went through, I compared colors, labels, words, timings and `recolored`, and every page of its preview with what the accept did. Each refusal changed nothing.
- Ten callers on three copies of the server for a minute, with one copy killed every 4 seconds and lost requests repeated by their `Idempotency-Key`. There was no 500, no change was lost or made twice, and every read of an episode at one revision was the same.
- Strangers, captioners doing an editor's work, a replaced token on a second copy, and a key that's reused by another caller, body or series.
- Misspelled, repeated and null fields, extreme ids, bad pages, and captions that look like WebVTT or have odd spaces and line ends.
- The largest sizes. Accepting a merge or a split of 196,000 captions of 500 characters took 3.4 s. With 2,000 speakers who have the longest names, and 200,000 captions, no change took over 0.4 s alone.
