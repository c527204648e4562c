# Notes

## Open questions
SPEC.md is a short brief. These are the choices that the owner is likeliest to want changed.

- **Whose reveal survives a merge?** The later one, which can never spoil anything. But if Ann is known from the start, and a masked voice that's revealed in episode 5 is merged into her, then all of her labels before episode 5 show her alias. The preview shows that.
- **Is a color a spoiler?** A speaker has one color for the whole series, so after a merge an attentive viewer could match the masked voice to Ann. Only names are protected.
- **How is dialogue measured?** By the number of captions in the whole series, and not by words or time.
- **Who gets a label when colors run out?** Everyone who shares the color, on each of their captions in that scene.
- **Who sees which series?** The service is for one team, so everyone with an account sees every series, hidden names included.
- **What about sound effects and music?** Every caption has one speaker, so those need a speaker of their own.

## Rules that must always hold
1. I can always tell two speakers in a scene apart, by color or by name label.
2. A merge or a split never changes a caption's words or timings, and never loses one.
3. No label shows a character's name before its marked reveal.
4. A color that an editor has pinned stays as it is.
5. Those with the least dialogue are recolored first, and labels appear only when colors have run out.
6. What I accept is exactly what I previewed, and a preview changes nothing.
7. Only an editor accepts a merge or a split, pins a color or moves a reveal.
