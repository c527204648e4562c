// What viewers see of any series that meets the store's conditions. No other proof uses these.
part of series

// In a settled series, a caption only has a label if whoever it's shown as is pinned or meets every
// color. `shown` are the lines that a route shows, such as one episode's.
pub proof fn labels_are_a_last_resort(series: Series, shown: [Line]) {
  require series.is_settled()
  require every line in shown {
    series.lines.has(line) and series.cast.has(shown_as(series.cast, line))
  }

  claim every at, look in looks.of(series.cast, shown) {
    id = shown_as(series.cast, shown[at])
    if look.label is not none and not series.cast[id].is_pinned {
      every color in series.palette {
        is_worn_near(series.cast, as_shown(series.cast, series.lines), id, color)
      }
    }
  }

  prove every one in shown {
    every other in shown {
      (a, b) = (shown_as(series.cast, one), shown_as(series.cast, other))
      if script.in_one_scene(one, other)
          and a != b
          and series.cast[a].color == series.cast[b].color {
        is_worn_near(series.cast, as_shown(series.cast, series.lines), a, series.cast[a].color)
      }
    }
  }
}

// If every speaker's color is from the palette, so is every caption's.
pub proof fn captions_are_in_palette(series: Series, shown: [Line]) {
  require wears_only(series.cast, series.palette)
  require every line in shown { series.cast.has(shown_as(series.cast, line)) }

  claim every look in looks.of(series.cast, shown) { series.palette.has(look.color) }
}

// In any series, if a caption's label has a name in it that's still hidden after an edit, it had
// the same label before.
pub proof fn no_edit_brings_out_a_name(
  before: Series,
  after: Series,
  id: SpeakerId,
  hidden: SpeakerId,
  at: Size,
) {
  require after.is_settled_after_edit(before, id), after.lines == before.lines
  require after.cast.has(hidden), at < after.lines.size
  require looks.of(before.cast, before.lines) returns _, looks.of(after.cast, after.lines) returns _

  spec look = looks.of(after.cast, after.lines)[at]
  spec shows_name = after.cast[hidden].name is some(secret)
    and after.cast[hidden].revealed_at is some(mark)
    and (after.lines[at].episode, after.lines[at].start_ms) < (mark.episode, mark.at_ms)
    and look.label is some(label)
    and has_whole_name(label, secret)
  claim if shows_name { looks.of(before.cast, before.lines)[at].label == look.label }

  if not shows_name { return }
  prove gives_away(after.cast[look.shown_as], after.cast[hidden])
  prove name_rules.is_named_as(after.cast[look.shown_as], before.cast.get(look.shown_as))
  no_caption_gains_a_label(before, after, at)
}

proof fn no_caption_gains_a_label(before: Series, after: Series, at: Size) {
  require after.labels_no_more_than(before), after.lines == before.lines, at < after.lines.size
  require looks.of(before.cast, before.lines) returns _, looks.of(after.cast, after.lines) returns _

  spec was = looks.of(before.cast, before.lines)
  spec now = looks.of(after.cast, after.lines)
  claim was[at].shown_as == now[at].shown_as
    and (now[at].label is none or was[at].label is not none)

  spec shown = as_shown(after.cast, after.lines)
  prove every i, line in after.lines {
    shown[i] == Line { ..line, speaker: now[i].shown_as } and was[i].shown_as == now[i].shown_as
  }

  prove every i, other in after.lines {
    if script.in_one_scene(after.lines[at], other)
        and now[i].shown_as != now[at].shown_as
        and now[i].color == now[at].color {
      was[i].color == was[at].color
    }
  } by {
    if script.in_one_scene(after.lines[at], other)
        and now[i].shown_as != now[at].shown_as
        and now[i].color == now[at].color {
      color_rules.both_wear_it(after.cast, shown, at, i)
    }
  }
}
