# Notes

## Rules that must always hold
1. I can always tell apart two who are shown as different speakers in a scene, by color or by name label.
2. A merge, a split, a disguise or a change of palette never changes a caption's words or timings, and never loses one. Only the first two give it another speaker.
3. No label shows a character's name before its marked reveal, whichever apostrophes or lone accents it's typed with. A merge never drops such a name, and doesn't show it even if I typed it as their alias, within the limits that README.md gives.
4. A color that an editor has pinned stays as it is, on the captions that are shown as that speaker.
5. In a repair, those with the least dialogue are recolored first, and labels appear only when colors have run out.
6. Whatever I can accept, I can preview. What I accept is exactly what I previewed, and a preview changes nothing.
7. Only an editor accepts a proposal, pins a color, moves a reveal or changes a palette. Only their edit of a disguise ends it or moves its reveal.
8. A merge that no rule refuses goes through.
9. An upload or a deletion that gives its revision never removes a later change to that episode, and work elsewhere never makes it stale.
10. An edit never makes a series' names worse, or puts a hidden name on a caption that didn't show it, and broken names can be mended one at a time.
11. A disguise has a reveal and no name, and its character is no disguise. Until that reveal, its captions are shown as the disguise, and their labels have no word of the character's name.
12. Once a change of palette has gone through, every speaker and every caption has a color from the new palette.
13. A change that's sent 40 seconds after a copy froze isn't held up by that copy, within the limits that README.md gives. The frozen change is saved whole or not at all.

## Other rules

### Series and captions
- The service is for one team, so everyone with an account sees every series, hidden names included.
- A title has from 1 to 200 characters. Episodes and scenes are numbered from 1 to 99,999, and a scene's number is within its episode.
- Every caption has one speaker, so sound effects and music need a speaker of their own.
- A caption ends after it starts, within 24 hours of its episode's start. It may have several lines, but no blank one.
- Uploading an episode again gives its captions new ids, so a split that names the old ones is refused.

### Colors
- Dialogue is measured by the number of captions that are shown as a speaker in the whole series, and not by words or time. In a repair, of two with equal dialogue, the one who was added later moves.
- When colors run out, everyone who shares the color gets a label, on each of their captions in that scene.
- Nobody is recolored just to make room, so labels can appear where a different coloring of the whole series would need none.
- An upload, an edit or a new palette can recolor speakers in any episode, and has no preview.
- Speakers choose a color when an upload first shows a caption as them, or when a palette drops theirs. Those with the most dialogue choose first, and in a tie the one who was added earlier. Each takes the palette's first color that no scene partner has. If none is free, they take the one whose wearers among their scene partners have the least dialogue in total, and in a tie the earlier color.
- One who is first shown because a disguise is made, moved or ended keeps the color that they had, unless the repair changes it.
- Unpinning a color leaves it as it is, until a repair needs to change it or the palette drops it.
- A pinned color can't be dropped even if that speaker has no captions. Sending the same palette again counts as a change.

### Names
- A caption counts as revealed if it starts at or after the reveal.
- Only labels are checked for spoilers. A caption's own words are never looked at, and after a merge an attentive viewer could match a masked voice to a known character by its color.
- Accents count when names are compared, except in Greek, whose capitals drop them. Turkish i and ı count as one letter. Each Chinese, Japanese or Korean character counts as a word, so "アナウンサー" has a word of "アン".
- Every kind of apostrophe is punctuation, including `ʼ` and `ʻ` (U+02B9 to U+02BF). So is a mark that's typed by itself, such as `´`, `¨`, `ˇ` or `‾`, but not the Japanese `ー` or `々`, or a half-width `ﾞ` after a kana. A label that has one is also compared as it's typed, and either match counts, so "Ива´н" reads like both "Иван" and "Ива́н". It's always shown as it was typed.
- A label needs a letter or a digit, by Unicode's categories. So `ʼ` alone is a label, though `'` alone isn't.
- Among stored names that don't pass, an edit's own speaker's names include the aliases of their disguises. Sending a value that the speaker already has changes nothing, but pinning them to the color that they wear sets a pin.

### Merges, splits and disguises
- A merged speaker keeps `into`'s number and color. They take `from`'s color if no caption was shown as them and they had no pin, and `from`'s color and pin if that was pinned.
- `names_differ` is given even if the two names read alike.
- Another speaker can be merged into a disguise, which stays one.
- A split's new speaker starts unpinned, in the old one's color, even if that's a disguise and the captions were shown as its character. The pin, the reveal and any disguises stay with the old one, and the new one is no disguise. So after splitting a mistaken merge, an editor should look at those.
- Quotas, the captions that a split may name and stale copies go by a caption's `speaker`, and not by whom it's shown as.
- An edit that sends any `disguise_of` but null gets 400, even if that's the value that it has. Null is fine for a speaker who is no disguise. A disguise that's ended keeps its alias, reveal, color and pin.
- A proposal stays open while the series changes, even if its accept is refused. If it can no longer work, its preview says why. A decided one has no preview, and the list of proposals leaves out a split's captions.

### Revisions
- A `revision` of a copy is a whole number from 0 up. Like any other number, it gets 400 if it has an exponent or is 2^63 or more. In an upload, null counts as none. One that the series hasn't reached gets `stale_episode`.
- Uploading the very same captions again counts as a change to the episode.
- An upload gets 400 for a `revision` in its query. A deletion gets 400 if its `?revision=` is empty or repeated, if its JSON body has a `revision`, even a null one, or if a body that isn't JSON has that word. Any other body is ignored.
- An episode that was stored before uploads had a revision counts as last changed at the revision that its series had at the upgrade. One that had been deleted by then left no trace, so it counts as never changed.

### The order of refusals
- An upload or a deletion gets `stale_episode` before any other refusal by a rule, but after a 400 or a 404. Deleting an episode that has no captions gets 404, whatever the revision.
- `bad_disguise` comes before `pins_differ` and then `names_differ`, or before `not_in_palette`. Those come before `same_label`, which comes before `spoiler` in a series whose names passed. An accept's `stale_preview` comes before all of them, and a preview's bad or stale page after.
- The exception is the `spoiler` for a merged speaker's alias, in a merge that hands over a reveal. It comes after any other refusal, including that of a stale revision or a bad or stale page, but before the 400 for a page that's past the end.
- Among stored names that don't pass, an edit gets its own refusals before an upload's refusal for other speakers' names.
