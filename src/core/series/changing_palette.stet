// Replacing a series' palette.
part of series

// Those whose color is dropped choose a new one, as newcomers do. A pin can neither move nor stay
// outside the palette, so its color can't be dropped.
pub fn Series.with_palette(take self, take palette: Palette) -> Series {
  // It goes through exactly when the series' names pass, and no pinned color is dropped.
  claim succeeds
    == (name_rules.are_valid((old self).cast) and every _, was in (old self).cast {
      if was.is_pinned { (old palette).has(was.color) }
    })

  claim if succeeds {
    result.palette == old palette and wears_only(result.cast, old palette)
  }

  claim if succeeds { result.is_settled() and result.lines == (old self).lines }
  claim if succeeds { result.keeps_disguises_of(old self, edited: none) }
  claim if succeeds { only_unpinned_colors_differ((old self).cast, result.cast) }

  // Apart from the repair, only those whose color is dropped get another.
  claim if succeeds {
    any colored: Cast {
      result.is_repair_of(colored) and every id, was in (old self).cast {
        if (old palette).has(was.color) { colored.get(id) == was }
      }
    }
  }

  // A new order alone recolors nobody.
  claim if succeeds and (old self).is_only_reordered_by(old palette) {
    result.cast == (old self).cast
  }

  dropped = @cast.keys().filter(id => not palette.has(@cast[id].color))
  if dropped.first_where(id => @cast[id].is_pinned) is some(id) { fail Refusal.drops_pin(id) }

  prove every id, was in @cast { dropped.has(id) == not palette.has(was.color) }
  @palette = palette
  shown = @shown_lines()
  coloring.choose_colors(edit @cast, @palette, shown, dropped)
  proof names_after_recoloring((old self).cast, @cast)
  prove wears_only(@cast, @palette)
  prove if (old self).is_only_reordered_by(@palette) { dropped.is_empty() }
  prove if (old self).is_only_reordered_by(@palette) { @needs_no_repair() }
  proof disguises.stay_sound((old self).cast, @cast)
  settled(self)
}

// The series is as a change leaves it, and `palette` has the very colors that its own has.
spec fn Series.is_only_reordered_by(self, palette: [Color]) -> Bool {
  @needs_no_repair()
    and wears_only(@cast, @palette)
    and every color: Color { palette.has(color) == @palette.has(color) }
}
