// Lengths of time, as people write and read them.
import time

pub type Span = Duration where it >= 0s

// A Span that a JSON file holds as text, such as "1h30m".
pub data WrittenSpan { length: Span }

pub WrittenSpan is Shown {
  fn text(self) -> Text { time.format_duration(@length) }
}

pub WrittenSpan is FromText {
  misfit = "must be a length of time, such as 30s or 1h30m"

  fn read(text: Str) -> WrittenSpan? {
    WrittenSpan { length: try Span.of(try time.parse_duration(text)) }
  }
}

// Rounds down to the precision that matters at that length.
pub fn describe(length: Span) -> Text {
  seconds = length.seconds()
  if length < 1s { return "{length.ms()}ms" }
  if length < 1m { return "{length.round_down(100ms)}" }
  if length < 1h { return in_two_units(seconds, "m", "s") }
  in_two_units(seconds / 60, "h", "m")
}

fn in_two_units(count: Int, large: Str, small: Str) -> Text {
  if count % 60 == 0 { "{count / 60}{large}" } else { "{count / 60}{large}{count % 60}{small}" }
}

test describe {
  0s       => "0ms"
  250ms    => "250ms"
  1290ms   => "1.2s"
  59_999ms => "59.9s"
  1m       => "1m"
  125s     => "2m5s"
  3659s    => "1h"
  90m      => "1h30m"
}
