// The poster's words.
import time
import ./collapse { Collapse }
import ./decider { Decider }
import ./emblem { Emblem }
import ./figures
import ./layout
import ./lettering
import ./naming { Name }
import ./palette
import ./reign { Reign }
import ./rivalry { Rivalry }
import ./story { Story }

// `about` is none if the caption isn't about anybody.
pub data Caption { emblem: Emblem, heading: Text, about: Name?, verb: Text, detail: Text }

pub fn Caption.subject(self) -> Text { @about?.text else "Nobody" }

// What follows the subject, and stays whole even if that's cut short.
pub fn Caption.ending(self) -> Text { "{@about?.number() else ""} {@verb}" }

pub fn Caption.headline(self) -> Text { @subject() + @ending() }

// As it's given in the poster's description and in the report.
pub fn Caption.in_words(self) -> Text { "{@heading}: {@headline()}. {@detail}." }

pub fn captions_of(rivalry: Rivalry, names: [Name], story: Story) -> List<Caption> {
  [
    reign_caption(rivalry, names, story.reign),
    collapse_caption(names, story.collapse),
    decider_caption(rivalry, names, story.decider),
  ]
}

fn reign_caption(rivalry: Rivalry, names: [Name], reign: Reign) -> Caption {
  length = if reign.length < 1s {
    counted(rivalry, reign.rounds)
  } else {
    rounded_down(reign.length)
  }

  Caption {
    emblem: :crown,
    heading: "Longest reign",
    about: names[reign.rival],
    verb: "rules",
    detail: "{length}, from {stamp(rivalry, reign.first)}",
  }
}

fn collapse_caption(names: [Name], collapse: Collapse?) -> Caption {
  heading = "Worst collapse"
  fall = collapse else return Caption {
    emblem: :arrow,
    heading,
    about: none,
    verb: "cracks",
    detail: "No lead ever shrank",
  }

  verb = if fall.trough < 0 { "sinks" } else { "slips" }
  exact = fall_text(fall, points => points.with_commas())
  Caption {
    emblem: :arrow,
    heading,
    about: names[fall.rival],
    verb,
    detail: if lettering.fits(exact, layout.caption_width) {
      exact
    } else {
      fall_text(fall, figures.rounded)
    },
  }
}

fn fall_text(fall: Collapse, number_text: fn(Int) -> Text) -> Text {
  "From {margin_text(fall.peak, number_text)} to {margin_text(fall.trough, number_text)}"
}

fn margin_text(margin: Int, number_text: fn(Int) -> Text) -> Text {
  if margin == 0 { return "level" }
  "{number_text(margin.abs())} {if margin > 0 { "up" } else { "down" }}"
}

fn decider_caption(rivalry: Rivalry, names: [Name], decider: Decider) -> Caption {
  (verb, outcome) = match decider.ending {
    :wire_to_wire => ("strikes first", "never caught")
    :ahead_for_good => ("takes the sky", "ahead for good")
    :dead_heat => ("draws level", "a dead heat")
  }

  Caption {
    emblem: :star,
    heading: "Decisive whistle",
    about: names[decider.rival],
    verb,
    detail: "{stamp(rivalry, decider.round)}, {outcome}",
  }
}

fn counted(rivalry: Rivalry, rounds: Size) -> Text {
  rounds.with_noun(rivalry.grouping.unit, "{rivalry.grouping.unit}s")
}

fn rounded_down(length: Duration) -> Text {
  seconds = length.seconds()
  for (size, unit) in [(86_400, "day"), (3600, "hour"), (60, "minute")] {
    if seconds >= size { return (seconds / size).with_noun(unit, "{unit}s") }
  }

  seconds.with_noun("second", "seconds")
}

pub fn subtitle(rivalry: Rivalry) -> Text {
  // Across time zones, the first round needn't have the earliest date.
  clocks = rivalry.rounds.map(round => round.clock)
  (some(earliest), some(latest)) = (clocks.min(), clocks.max()) else panic("somebody has scored")
  (first, last) = (full_date(earliest), full_date(latest))
  var parts: List<Text> = [
    if first == last { first } else { "{first} – {last}" },
    counted(rivalry, rivalry.rounds.size),
  ]

  shown = palette.featured(rivalry.final_scores()).size
  if shown < rivalry.names.size {
    parts.push("top {shown} of {rivalry.names.size.with_commas()} rivals on the ice")
  }

  parts.join(" · ")
}

// Says when a round sounded, in just enough detail to place it within this rivalry.
pub fn stamp(rivalry: Rivalry, round: Size) -> Text {
  (first, last) = (rivalry.rounds[0], rivalry.rounds[rivalry.rounds.size - 1])
  clock = rivalry.rounds[round].clock
  hour_text = hour_and_minute(clock)
  if last.at - first.at < 1m { return "{rivalry.grouping.unit} {round + 1}" }

  (date, ends) = (time.date(clock), [time.date(first.clock), time.date(last.clock)])
  if ends.all(end => end == date) { return hour_text }
  if ends.any(end => end.year != date.year) { return full_date(clock) }
  if last.at - first.at < 72h and hour_text != "00:00" {
    return "{day_and_month(clock)} {hour_text}"
  }

  day_and_month(clock)
}

pub fn hour_and_minute(clock: Moment) -> Text {
  hour = time.time_of_day(clock)
  "{hour.hour.zero_pad(2)}:{hour.minute.zero_pad(2)}"
}

fn day_and_month(clock: Moment) -> Text {
  date = time.date(clock)
  "{date.day} {time.month_names[date.month - 1].first_bytes(3)}"
}

fn full_date(clock: Moment) -> Text { "{day_and_month(clock)} {time.date(clock).year}" }
