// Captions as a WebVTT file, which is what a player shows to viewers.
import ./looks { Look }
import ./palette { Color }
import ./script { Milliseconds }

// A cue isn't given the cast, so nothing but its label can give a name away.
pub data Cue { start_ms: Milliseconds, end_ms: Milliseconds, text: Text, look: Look }

pub fn file(cues: [Cue]) -> Text {
  var out = "WEBVTT\n"
  for cue in cues {
    label = if cue.look.label is some(name) { "{escaped(name)}: " } else { "" }
    out.add("\n{timestamp(cue.start_ms)} --> {timestamp(cue.end_ms)}\n")
    out.add("<c.{class_of(cue.look.color)}>{label}{escaped(cue.text)}</c>\n")
  }

  out
}

// These classes are built into WebVTT, which calls green "lime".
fn class_of(color: Color) -> Str {
  if color is :green { "lime" } else { color.name }
}

fn timestamp(ms: Milliseconds) -> Text {
  (hours, minutes, seconds) = (ms / 3_600_000, ms / 60_000 % 60, ms / 1000 % 60)
  "{hours.zero_pad(2)}:{minutes.zero_pad(2)}:{seconds.zero_pad(2)}.{(ms % 1000).zero_pad(3)}"
}

fn escaped(text: Str) -> Text {
  text.replace("&", "&amp;").replace("<", "&lt;").replace(">", "&gt;")
}

test "words and labels can't be read as markup or as a timing" {
  look = Look { shown_as: 1, color: :green, label: "<Bo>" }
  expect file([Cue { start_ms: 5, end_ms: 3_723_456, text: "A & B\n--> </c>", look }])
    == "WEBVTT\n\n00:00:00.005 --> 01:02:03.456\n<c.lime>&lt;Bo&gt;: A &amp; B\n--&gt; &lt;/c&gt;</c>\n"
}
