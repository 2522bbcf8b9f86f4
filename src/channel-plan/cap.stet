// The value of --max-width.
import channel_planner { Width }

pub data Cap { mhz: Width }

pub Cap is Shown {
  fn text(self) -> Text { "{@mhz}" }
}

pub Cap is FromText {
  misfit = "must be a whole number from 1"

  fn read(text: Str) -> Cap? {
    if text.is_empty() or not text.bytes.all(byte => byte.is_digit()) { return none }

    // No channel is wider than an Int can count, so any larger cap means the same.
    number = text.parse_digits(10) else Int.max_value()
    Cap { mhz: try Width.of(number) }
  }
}
