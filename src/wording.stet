// Puts conditions into plain words. Each phrase begins in lower case, to fit in a sentence.
import ./conditions { Conditions, Figure, Layer, Sixteenths, Speed, Stated, Visibility, Wind }
import ./forecast { Cause, Change }
import ./calendar { moment_text }
import ./groups { Temperature, WindShear }
import ./runways { Component, Landing }

// As in "wind, visibility and cloud".
pub fn listed(items: [Text]) -> Text {
  claim every item in items { result.contains(item) }

  last = items.size - 1
  if last < 1 { items.join("") } else { "{items[..last].join(", ")} and {items[last]}" }
}

pub fn sentence(phrase: Str) -> Text {
  first = phrase.first_bytes(1)
  "{first.upper_ascii()}{phrase[first.size..]}."
}

pub fn speed(value: Speed) -> Text { "{value.amount} {value.unit.symbol}" }

pub fn wind(value: Wind) -> Text {
  if value.is_calm() { return "calm" }
  direction = if value.direction is some(degrees) {
    "from {degrees.zero_pad(3)} degrees"
  } else {
    "variable"
  }

  gust = if value.gust is some(peak) { ", gusting to {speed(peak)}" } else { "" }
  "wind {direction} at {speed(value.speed)}{gust}"
}

fn component(value: Component) -> Text { "{value.amount} {value.unit.symbol}" }

fn components(value: Landing) -> Text {
  "crosswind {component(value.crosswind)}, tailwind {component(value.tailwind)}"
}

// As in "on runway 27: crosswind 25 kt, tailwind 0 kt".
pub fn landing(value: Landing) -> Text {
  doubt = if value.is_usable { "" } else { " (none is usable)" }
  "on runway {value.runway.name}{doubt}: {components(value)}"
}

pub fn no_runway(value: Wind, nearest: Landing) -> Text {
  "no runway for {wind(value)}; {nearest.runway.name} has {components(nearest)}"
}

pub fn wind_shear(value: WindShear) -> Text {
  "wind shear at {value.height} ft with a {wind(value.wind)}"
}

// As in "1 1/2".
pub fn miles(sixteenths: Sixteenths) -> Text {
  (whole, part) = (sixteenths / 16, sixteenths % 16)
  if part == 0 { return "{whole}" }
  divisor = part.gcd(16)
  fraction = "{part / divisor}/{16 / divisor}"
  if whole == 0 { fraction } else { "{whole} {fraction}" }
}

fn distance(value: Visibility) -> Text {
  match value {
    :meters(0) => "less than 50 m"
    :meters(meters) => "{meters} m"
    :miles(sixteenths) =>
      "{miles(sixteenths)} statute {if 0 < sixteenths <= 16 { "mile" } else { "miles" }}"
    :under_quarter_mile => "less than 1/4 statute mile"
    :ten_kilometers_or_more => "10 km or more"
    :over_six_miles => "more than 6 statute miles"
  }
}

pub fn visibility(value: Visibility) -> Text { "visibility {distance(value)}" }

pub fn cloud(layer: Layer) -> Text {
  height = if layer.height == 0 { "less than 100 ft" } else { "{layer.height} ft" }
  cloud_type = if layer.cloud_type is some(known) { " ({known.description})" } else { "" }
  if layer.cover is not :obscured { return "{layer.cover.description} at {height}{cloud_type}" }
  doubt = if layer.height == 0 { "unknown or " } else { "" }
  "{layer.cover.description}, vertical visibility {doubt}{height}{cloud_type}"
}

pub const no_weather = "no significant weather"
pub const no_cloud = "no significant cloud"

// Returns a phrase for each thing that's stated.
pub fn phrases(stated: Stated) -> List<Text> {
  var found = List<Text>()
  if stated.wind is some(value) { found.push(wind(value)) }
  if stated.visibility is some(value) { found.push(visibility(value)) }
  if stated.weather is some(items) {
    found.push(
      if items.is_empty() { no_weather } else { items.map(item => item.description).join(", ") }
    )
  }

  if stated.clouds is some(layers) {
    found.push(if layers.is_empty() { no_cloud } else { layers.map(cloud).join(", ") })
  }

  found
}

pub fn temperature(value: Temperature) -> Text {
  "{if value.is_highest { "highest" } else { "lowest" }} temperature {value.celsius} C"
}

// As in "Temporary change, Mon 1 Feb 02:00 to 06:00 (4 hours)".
pub fn heading(change: Change) -> Text {
  if change.kind is :immediate {
    return "{change.kind.title} at {moment_text(change.period.start)}"
  }

  "{change.kind.title}, {change.period.text()}"
}

pub fn cause(value: Cause) -> Text {
  match value {
    :prevailing => "prevailing"
    :change(kind) => kind.title.lower_ascii()
  }
}

// As in "400 ft".
pub fn amount(figure: Figure) -> Text {
  match figure {
    :visibility(value) => distance(value)
    :ceiling(some(height)) => "{height} ft"
    :ceiling(none) => "none"
    :wind(value) | :gust(value) => speed(value)
  }
}

// For a chart or a table, where meters, feet and knots go without saying.
pub fn short(figure: Figure) -> Text {
  match figure {
    :visibility(:meters(meters)) => "{meters}"
    :visibility(:miles(sixteenths)) => "{miles(sixteenths)}SM"
    :visibility(:under_quarter_mile) => "<1/4SM"
    :visibility(:ten_kilometers_or_more) => "10km+"
    :visibility(:over_six_miles) => "6SM+"
    :ceiling(some(height)) => "{height}"
    :ceiling(none) => "none"
    :wind(value) | :gust(value) =>
      "{value.amount}{if value.unit is :knots { "" } else { value.unit.symbol }}"
  }
}
