# Notes

## Open questions
None.

## Rules that must always hold
1. I can always tell apart two who are shown as different speakers in a scene, by color or by name label.
2. A merge, a split or a disguise never changes a caption's words or timings, and never loses one.
3. No label shows a character's name before its marked reveal, whichever apostrophes or lone accents it's typed with. A merge doesn't show it even if I typed that name as their alias, within the limits that README.md gives.
4. A color that an editor has pinned stays as it is, on the captions that are shown as that speaker.
5. In a repair, those with the least dialogue are recolored first, and labels appear only when colors have run out.
6. Whatever I can accept, I can preview. What I accept is exactly what I previewed, and a preview changes nothing.
7. Only an editor accepts a proposal, pins a color, moves a reveal or changes a palette.
8. A merge that no rule refuses goes through.
9. A merge never drops a name that has a marked reveal.
10. An upload or a deletion that gives its revision never removes a later change to that episode, and work elsewhere never makes it stale.
11. An edit never makes a series' names worse, or puts a hidden name on a caption that didn't show it, and broken names can be mended one at a time.
12. Until its reveal, a disguise's captions are shown as the disguise, and their labels have no word of the character's name.
13. Only an editor's edit of a disguise ends it or moves its reveal.
14. A disguise has a reveal and no name, and its character is no disguise.
15. In a series with no disguises, every caption is shown as its own speaker.
16. Once a change of palette has gone through, every speaker and every caption has a color from the new palette.
17. A change of palette never changes a caption's words, timings or speaker.
18. A change that's sent 40 seconds after a copy froze isn't held up by that copy, within the limits that README.md gives. The frozen change is saved whole or not at all.

## Other rules
- The service is for one team, so everyone with an account sees every series, hidden names included.
- Every caption has one speaker, so sound effects and music need a speaker of their own.
- Dialogue is measured by the number of captions that are shown as a speaker in the whole series, and not by words or time.
- When colors run out, everyone who shares the color gets a label, on each of their captions in that scene.
- Only names are protected from spoilers. A speaker has one color for the whole series, so after a merge an attentive viewer could match a masked voice to a known character. A disguise has a color of its own, but that may be the same as its character's if they never share a scene.
- A scene is a number within its episode. Captions of different scenes may share a color, even if their times overlap.
- A name is shown on captions that start at or after its reveal. A name with no reveal is known from the start.
- Colors are repaired after every change, so an upload, a pin or a new palette can recolor speakers in any episode. Those three have no preview.
- A recolored speaker gets the palette's first color that no scene partner has. Of two with equal dialogue, the one who was added later moves.
- Nobody is recolored just to make room, so labels can appear where a different coloring of the whole series would need none.
- Speakers get their first colors when an upload first shows a caption as them, those with the most dialogue first. If none is free, they share with the scene partners who say the least. One who is first shown because a disguise is made, moved or ended keeps the color that they had, unless the repair changes it.
- Speakers whose color is dropped from the palette choose new ones in the same way, before the repair. Of two with equal dialogue, the one who was added earlier chooses first. One who has no dialogue takes the palette's first color.
- A change of palette raises the revision even if the palette is the same, so earlier previews go stale. It's refused for a pin before it's refused for stored names that break the rules.
- A palette that drops a pinned color gets `not_in_palette`, even if that speaker has no captions.
- Unpinning a color leaves it as it is, until a repair needs to change it or the palette drops it.
- A merged speaker keeps `into`'s number, alias, name and color. They take `from`'s name if they had none, `from`'s color if no caption was shown as them and they had no pin, and `from`'s color and pin if that was pinned. Speakers who are pinned to different colors can't be merged.
- If both speakers have names and `from` has no reveal, a merge drops `from`'s name. If `from` has one, the merge gets `names_differ`, even if the names read alike. That comes just after `pins_differ`, and so before `spoiler`.
- A merge keeps the later reveal. So if Ann is known from the start, and a masked voice that's revealed in episode 5 is merged into her, all of her labels before episode 5 show her alias. The preview shows that.
- The refusal of a merge for its alias comes after any other that applies, including that of a stale revision or page.
- A split's new speaker starts unpinned, in the old one's color, even if that's a disguise and the captions were shown as its character. The pin and the reveal stay with the old one, so after splitting a mistaken merge, an editor should look at those.
- `bad_disguise` comes before `pins_differ`, `names_differ`, `not_in_palette` and `same_label`. A disguise's `spoiler` comes where any other label's does, so after `same_label` and before a stale page.
- An edit that sends any `disguise_of` but null gets 400, even if that's the value that it has. Null is fine for a speaker who is no disguise, and changes nothing.
- A disguise that's ended keeps its alias, reveal, color and pin.
- No two speakers can have names or aliases that differ only in case, spacing or punctuation. Accents count, except in Greek, whose capitals drop them. Turkish i and ı count as one letter.
- A label with a mark that's typed by itself is compared both with that mark as punctuation and as it's typed, and either match counts. So "Ива´н" reads like both "Иван" and "Ива́н". Those marks include the accents and tone marks that Unicode calls letters, such as `ˇ`, but not the Japanese `ー` or `々`, or a half-width `ﾞ` after a kana.
- A label needs a letter or a digit, by Unicode's categories. So `ʼ` alone is a label, though `'` alone isn't.
- If a series' stored names break these rules, as they can when the comparison gets stricter, its captions can still be read, but a change that leaves the names so is refused, and says whose they are. The exception is an edit, which is only refused for its own speaker's labels, or for a disguise's alias that has a word of them, so that an editor can mend them one at a time. An edit that sets, changes or clears a pin, ends a disguise or moves a disguise's reveal is no exception, and gets an upload's refusal after its own. Sending a value that the speaker already has changes nothing, but pinning them to the color that they wear sets a pin.
- A label can't have the whole of a hidden name among its words, as "Ann's mother" does, even if it's spaced another way, as in "TJ's mother" for "T.J.". A part of one, such as "Ann" of "Ann Lee", is only noticed in the merged speaker's alias, by a merge that hands over a reveal, and in the alias of that character's own disguise. A caption's own words are never looked at.
- A caption ends after it starts, within 24 hours of its episode's start. It may have several lines, but no blank one.
- Uploading an episode again gives its captions new ids, so a split that names the old ones is refused.
- An upload or a deletion gets `stale_episode` before any other refusal by a rule, but after a 400 or a 404. Uploading the very same captions again counts as a change. Like any other number, a `revision` gets 400 if it has an exponent or is 2^63 or more.
- A deletion gets 400 if its `?revision=` is empty or repeated, if its JSON body has a `revision`, even a null one, or if a body that isn't JSON has that word. Any other body is ignored.
- An episode that was stored before uploads had a revision counts as last changed at the revision that its series had at the upgrade. One that had been deleted by then left no trace, so it counts as never changed.
- A proposal stays open while the series changes. If it can no longer work, its preview says why. A decided one has no preview, and the list of proposals leaves out a split's captions.
