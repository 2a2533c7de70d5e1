// The weather of each night of this winter.
import icons { Icon }
import ../rules/weather { Weather }
import ../session

fn describe(day: Int, night: Weather) -> Text {
  effect = match night {
    :wind => " Trails drift by a foot."
    :storm => " Every trail fills in."
    :calm | :frost => ""
  }

  "Night {day}: {night.label}. Each animal loses {night.at_vent} at a vent, {night.in_pines} in pines or {night.in_open} in the open.{effect}"
}

pub view Calendar() {
  live is_spring = session.played.is_spring()
  live today = if @is_spring { weather.winter_days + 1 } else { session.played.date.day }

  <ol class="calendar" aria-label="This winter's nights">
    for index, night in session.played.nights key index {
      day = index + 1
      <li
        class="night {night.name}"
        class.past={day < @today}
        class.today={day == @today}
        data-tip={describe(day, night)}
      >
        match night {
          :calm => <Icon name={icons.moon}/>
          :wind => <Icon name={icons.wind}/>
          :frost => <Icon name={icons.thermometer_snowflake}/>
          :storm => <Icon name={icons.cloud_snow}/>
        }
        <small>{night.name}</small>
      </li>
    }
    <li class="spring" class.today={@is_spring}>
      <Icon name={icons.sprout}/><small>"spring"</small>
    </li>
  </ol>
}
