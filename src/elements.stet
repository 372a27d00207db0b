// Gathers the wind, visibility, weather and cloud that one part of a forecast states.
import ./conditions { Stated }
import ./groups { Group, Token }
import ./problems { Problem, caution, mistake }

// The order in which the code wants the elements.
table position(group: Group) -> Int? {
  :wind(_)                   => 0
  :visibility(_) or :cavok   => 1
  :weather(_) or :no_weather => 2
  :cloud(_) or :no_cloud     => 3
  else                       => none
}

// Groups that aren't elements are passed over.
pub fn read(tokens: [Token], edit found: List<Problem>) -> Stated {
  var stated = Stated {}, last_position = 0
  for token in tokens {
    this_position = position(token.group) else continue
    if is_already_stated(stated, token.group) {
      found.push(
        mistake(
          token.span,
          "{token.code} contradicts an earlier group. Is FM, BECMG or TEMPO missing?",
        )
      )
      continue
    }

    if this_position < last_position {
      found.push(caution(token.span, "The usual order is wind, visibility, weather, cloud."))
    } else if token.group is :cloud(layer)
        and stated.clouds is some(layers)
        and layers.any(other => other.height > layer.height) {
      found.push(caution(token.span, "Cloud layers go from the lowest to the highest."))
    }

    add(edit stated, token.group)
    last_position = this_position
  }

  stated
}

// Weather and cloud may take several groups, unless one has said that there is none.
fn is_already_stated(stated: Stated, group: Group) -> Bool {
  match group {
    :wind(_) => stated.wind is not none
    :visibility(_) => stated.visibility is not none
    :weather(_) => stated.weather is some(list) and list.is_empty()
    :no_weather => stated.weather is not none
    :cloud(_) => stated.clouds is some(list) and list.is_empty()
    :no_cloud => stated.clouds is not none
    :cavok =>
      stated.visibility is not none or stated.weather is not none or stated.clouds is not none
    else => false
  }
}

fn add(edit stated: Stated, group: Group) {
  match group {
    :wind(wind) => stated.wind = wind
    :visibility(visibility) => stated.visibility = visibility
    :weather(weather) => stated.weather = (stated.weather else []) + [weather]
    :no_weather => stated.weather = some([])
    :cloud(layer) => stated.clouds = (stated.clouds else []) + [layer]
    :no_cloud => stated.clouds = some([])
    :cavok => {
      stated.visibility = :ten_kilometers_or_more
      stated.weather = some([])
      stated.clouds = some([])
    }
    else => {}
  }
}

// The opening conditions and an immediate change have to state all of these.
pub fn missing(stated: Stated) -> List<Text> {
  var names = List<Text>()
  if stated.wind is none { names.push("wind") }
  if stated.visibility is none { names.push("visibility") }
  if stated.clouds is none { names.push("cloud") }
  names
}
