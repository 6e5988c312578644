// How quickly and how sparingly a garden is crossed.

// The time is in whole tenths of a second, so that times compare just as they're shown.
pub data Score { tenths: Size, stones: Size }

pub fn time_text(tenths: Size) -> Text { "{tenths / 10}.{tenths % 10} s" }
pub fn stones_text(stones: Size) -> Text { stones.with_noun("stone", "stones") }

test time_text {
  0    => "0.0 s"
  123  => "12.3 s"
  7500 => "750.0 s"
}
