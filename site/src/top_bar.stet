// The title, the choice of garden, and the small buttons.
import icons { Icon }
import ./bests
import ./gardens { gardens }
import ./help { Help }
import ./play
import ./season_chooser { SeasonChooser }
import ./sound
import ./stars { Stars }

pub view TopBar() {
  var shows_help = false
  var shows_chooser = false
  live sound_label = if sound.is_on { "Mute" } else { "Unmute" }

  <header>
    <h1>"A Flash of " <em>"Throat"</em></h1>
    <nav aria-label="Gardens">
      for index in 0..gardens.size { <GardenButton index={index}/> }
      <button
        class="plain season"
        aria-pressed={play.season_number is not none}
        on.click={
          play.abandon_season()
          play.pause()
          @shows_chooser = true
        }
      >
        "Season"
      </button>
    </nav>
    <div class="tools">
      <button
        id="pause"
        class="ghost icon"
        aria-label="Pause"
        data-tip="Pause"
        data-tip-keys="Esc"
        disabled={play.phase != :playing}
        on.click={play.pause()}
      >
        <Icon name={icons.pause}/>
      </button>
      <button
        class="ghost icon"
        aria-label={@sound_label}
        data-tip={@sound_label}
        on.click={sound.toggle()}
      >
        <Icon name={if sound.is_on { icons.volume_2 } else { icons.volume_x }}/>
      </button>
      <button
        class="ghost icon"
        aria-label="How to play"
        data-tip="How to play"
        on.click={
          play.pause()
          @shows_help = true
        }
      >
        <Icon name={icons.info}/>
      </button>
    </div>
    if @shows_help { <Help on.close={@shows_help = false}/> }
    if @shows_chooser { <SeasonChooser on.close={@shows_chooser = false}/> }
  </header>
}

view GardenButton(index: Int) {
  live name = gardens[index].name
  live stars = bests.of_gardens.get(@name)?.stars else 0

  <button
    class="plain"
    aria-label="{@name}, {@stars.with_noun("star", "stars")}"
    aria-pressed={play.garden_index == index}
    data-tip={@name}
    on.click={play.choose_garden(index)}
  >
    "{index + 1}"
    <Stars earned={@stars}/>
  </button>
}
