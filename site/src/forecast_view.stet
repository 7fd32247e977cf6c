// The kind of snow in each round. A kind always has its name and a shape of its own.
import icons { Icon }
import ../../share/weather { Snow }

// `current` is the number of the round that's on the screen.
pub view ForecastView(forecast: List<Snow>, current: Int?) {
  <div class="forecast">
    <span class="muted">"Forecast"</span>
    <ol aria-label="Forecast">
      for i, snow in forecast key i {
        <li class="snow-{snow.name}" aria-current={if current == i + 1 { "true" }}>
          <span><span class="sr-only">"Round "</span>"{i + 1}"<SnowIcon snow={snow}/></span>
          " "
          {snow.label}
        </li>
      }
    </ol>
  </div>
}

// Takes the list's place when the weather never changes.
pub view SteadyForecast(snow: Snow) {
  <div class="forecast steady">
    <span class="muted">"Forecast"</span>
    <p class="snow-{snow.name}"><SnowIcon snow={snow}/>"{snow.label} in every round"</p>
  </div>
}

pub view SnowBadge(snow: Snow) {
  <span class="badge round-snow snow-{snow.name}">
    <SnowIcon snow={snow}/>
    if snow is :blizzard { {snow.label} } else { "{snow.label} snow" }
  </span>
}

view SnowIcon(snow: Snow) {
  match snow {
    :light => <Icon name={icons.snowflake}/>
    :heavy => <Icon name={icons.cloud_snow}/>
    :blizzard => <Icon name={icons.wind}/>
  }
}
