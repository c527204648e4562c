// What a client is told when a rule refuses a change.
import error
import /src/core/disguises { Flaw }
import /src/core/names { Problem }
import /src/core/series { Refusal, Series, max_captions, max_speakers, max_speakers_in_scene }

// Runs `change`, and turns a refusal into an error with a status and a code.
pub fn explained(change: fn() -> Series fails Refusal | Flaw | Problem) -> Series {
  outcome_of(change).series()
}

// The refusal for an unsafe alias goes after any other, even a route's own. So it's held here, and
// only given when the route asks for the series.
pub type Outcome = changed(Series) | held(Refusal)

pub fn Outcome.series(take self) -> Series {
  match take self {
    :changed(after) => after
    :held(refusal) => fail of_series(refusal)
  }
}

pub fn outcome_of(change: fn() -> Series fails Refusal | Flaw | Problem) -> Outcome {
  after = change() catch e {
    fail match e {
      Refusal(refusal) if refusal is :unsafe_alias(_) => return :held(refusal)
      Refusal(refusal) => of_series(refusal)
      Flaw(flaw) => error.conflict(advice_on(flaw), code: "bad_disguise")
      Problem(problem) => of_names(problem)
    }
  }

  :changed(after)
}

fn of_series(refusal: Refusal) -> error.Error {
  match refusal {
    :no_speaker(id) => error.conflict("This series has no speaker {id}.", code: "no_speaker")
    :not_their_caption(id) =>
      error.conflict("That speaker has no caption {id}.", code: "no_caption")
    :same_speaker =>
      error.conflict("A speaker can't be merged into themselves.", code: "same_speaker")
    :own_disguise =>
      error.conflict("A speaker can't be a disguise of themselves.", code: "same_speaker")
    :pins_differ =>
      error.conflict("They're pinned to different colors. Unpin one first.", code: "pins_differ")
    :names_differ(from, into) => error.conflict(
      "Speakers {from} and {into} both have names, and the hidden one of speaker {from} would be lost. Clear one name first.",
      code: "names_differ",
    )
    :unsafe_alias(id) => error.conflict(
      "The alias of speaker {id} could show who this is before the reveal. Give speaker {id} a name, and an alias that doesn't give it away.",
      code: "spoiler",
    )
    :not_in_palette => error.conflict("That color isn't in the palette.", code: "not_in_palette")
    :drops_pin(id) => error.conflict(
      "Speaker {id} is pinned to a color that isn't in the new palette. Move or clear that pin first.",
      code: "not_in_palette",
    )
    :too_many_speakers =>
      error.conflict("A series can have {max_speakers} speakers.", code: "quota")
    :too_many_captions =>
      error.conflict("A series can have {max_captions} captions.", code: "quota")
    :crowded_scene =>
      error.conflict("A scene can have {max_speakers_in_scene} speakers.", code: "quota")
  }
}

fn advice_on(flaw: Flaw) -> error.Sentence {
  match flaw {
    :already_disguise(id) =>
      "Speaker {id} is already a disguise. End that first, by editing their `disguise_of` to null."
    :of_a_disguise(from, into) => "Speaker {into} is a disguise, and can't have one. Make speaker {from} a disguise of the character instead."
    :has_disguise(character, disguise) => "Speaker {character} can't be part of a disguise while speaker {disguise} is a disguise of theirs. End that one first."
    :has_name(disguise, name_of) => "Speaker {disguise} would be a disguise with a name. Clear the name of speaker {name_of}, or give it to the character instead."
    :no_reveal(id) => "Speaker {id} would be a disguise with no reveal. Give them a `revealed_at`, for when they're unmasked."
    :later_reveal(from, into) => "Speaker {into} is a disguise, and would get the later reveal of speaker {from}. Move one of the reveals first."
  }
}

fn of_names(problem: Problem) -> error.Error {
  match problem {
    :same_label(one, other) =>
      error.conflict("Speakers {one} and {other} would have the same label.", code: "same_label")
    :spoiler(label_of, name_of) => error.conflict(
      "A label of speaker {label_of} would show the name of speaker {name_of} before its reveal.",
      code: "spoiler",
    )
    :thin_disguise(disguise, character) => error.conflict(
      "The alias of speaker {disguise} would show that they're a disguise of speaker {character}. Give the disguise an alias with no word of the character's name, or of their alias if they have no name.",
      code: "spoiler",
    )
  }
}
