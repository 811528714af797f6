// Shortens a number that has no room to be written in full.

// Rounds down to millions, billions or trillions, keeping at least four figures.
pub fn rounded(number: Int) -> Text {
  for (size, unit) in [(1_000_000_000_000, "T"), (1_000_000_000, "B"), (1_000_000, "M")] {
    if number / size >= 1000 { return "{(number / size).with_commas()}{unit}" }
  }

  number.with_commas()
}

test rounded {
  999_999_999               => "999,999,999"
  1_000_000_000             => "1,000M"
  999_999_999_999           => "999,999M"
  1_000_000_000_000         => "1,000B"
  9_223_372_036_854_775_807 => "9,223,372T"
}

// Rounds down to thousands or millions from 10,000 on, for the narrow place above a seam.
pub fn brief(count: Int) -> Text {
  if count < 10_000 {
    "{count}"
  } else if count < 1_000_000 {
    "{count / 1000}K"
  } else {
    "{count / 1_000_000}M"
  }
}

expect [2, 9999, 12_345, 2_500_000].map(count => brief(count)).join(" ") == "2 9999 12K 2M"
