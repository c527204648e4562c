// The text colors that captions can have.
import json { Json }
import sql { Row }

pub type Color = white | yellow | cyan | green | magenta | red | blue
pub Color is Json
pub Color is Row

// The colors that one series uses, with the preferred ones first.
pub type Palette = List<Color> where is_palette(it), "must list one or more different colors"

fn is_palette(colors: [Color]) -> Bool { colors.size > 0 and Set.of(colors).size == colors.size }

pub const usual_palette: Palette = [:white, :yellow, :cyan, :green]
