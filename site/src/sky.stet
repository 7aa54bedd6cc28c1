// A night's weather and moon, in one line.
import icons { Icon }
import ./rules/habitat { Sky }

pub view SkyLine(when: Str, sky: Sky) {
  <p class="sky">
    <span>"{when}: "</span>
    <span><Icon name={icons.thermometer}/>"{sky.weather.label}, {sky.weather.air / 100} °C "</span>
    <span><i class="moon moon-{sky.moon.name}"></i>{sky.moon.label}</span>
  </p>
}
