// Replacing an episode's lines, as an upload or a deletion does.
part of series

// `lines` take the place of all that the episode had.
pub fn Series.with_episode(take self, episode: EpisodeNumber, lines: [Line]) -> Series {
  claim if succeeds { result.is_settled() and result.keeps_palette_of(old self) }
  claim if succeeds { result.keeps_disguises_of(old self, edited: none) }

  claim if succeeds {
    result.lines == (old self).lines.filter(line => line.episode != episode) + lines
  }

  // Apart from the repair, only those who hadn't been shown get a color.
  claim if succeeds {
    any colored: Cast {
      result.is_repair_of(colored)
        and only_unpinned_colors_differ((old self).cast, colored)
        and every line in as_shown((old self).cast, (old self).lines) {
          colored.get(line.speaker) == (old self).cast.get(line.speaker)
        }
    }
  }

  speaking = Set.of(lines.map(line => line.speaker)).keys()
  if speaking.first_where(id => not @cast.has(id)) is some(id) { fail Refusal.no_speaker(id) }
  if has_crowded_scene(lines) { fail Refusal.crowded_scene }

  earlier = Dialogue.in_lines(@shown_lines())
  appearing = Set.of(lines.map(line => shown_as(@cast, line))).keys()
  @lines.retain(line => line.episode != episode)
  @lines.extend(lines)
  if @lines.size > max_captions { fail Refusal.too_many_captions }

  shown = @shown_lines()
  coloring.choose_colors(edit @cast, @palette, shown, appearing.filter(id => earlier.of(id) == 0))

  // Nobody who had been shown is a newcomer.
  prove every line in as_shown((old self).cast, (old self).lines) {
    earlier.of(line.speaker) > 0 and @cast.get(line.speaker) == (old self).cast.get(line.speaker)
  }

  proof disguises.stay_sound((old self).cast, @cast)
  settled(self)
}
