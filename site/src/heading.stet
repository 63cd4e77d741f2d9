// The valley's name and the chick's feathers, which lie over the sky.
import icons { Icon }
import ./atlas { Atlas }
import ./help { Help }
import ./rules/places { lesson_of, title_of }
import ./rules/spring { feathers_per_spring, highest_spring }
import ./run { RunChooser, RunFigures }
import ./save
import ./session
import ./sound

pub view Heading() {
  var shows_atlas = false
  var shows_help = false
  var shows_runs = false
  live limit: Text = if save.place == :endless { ", up to {highest_spring}" } else { "" }

  <header>
    <hgroup>
      <h1>"A Valley for Fledglings"</h1>
      <h2>{title_of(save.place)}</h2>
      <p>{lesson_of(save.place)}</p>
    </hgroup>
    <div class="corner">
      <span
        class="tally"
        data-tip="Every {feathers_per_spring} feathers add a step to the chick's leap{@limit}."
      >
        <Icon name={icons.bird}/>
        <span>
          "{session.game.feathers} feathers"
          <span class="wide-only">" · leap +{session.game.spring()}"</span>
        </span>
      </span>
      <span class="tally plumes" data-tip="Glide through a plume, at just its height, to catch it.">
        <Icon name={icons.feather}/>
        <span>
          if save.place == :endless {
            {session.plumes_caught.with_noun("plume", "plumes")}
          } else {
            "{session.plumes_caught} of {session.game.level.valley.plumes.size}"
            <span class="wide-only">" plumes"</span>
          }
        </span>
      </span>
      <button
        class="icon"
        aria-label="Start again"
        data-tip="Start again"
        disabled={save.journey.moves().is_empty()}
        on.click={session.start_again()}
      >
        <Icon name={icons.rotate_ccw}/>
      </button>
      <button
        class="icon"
        aria-label="Choose a valley"
        data-tip="Choose a valley"
        on.click={@shows_atlas = true}
      >
        <Icon name={icons.map}/>
      </button>
      <button
        class="icon"
        aria-label="Sound"
        data-tip="Sound"
        aria-pressed={sound.is_on}
        on.click={sound.toggle()}
      >
        <Icon name={if sound.is_on { icons.volume_2 } else { icons.volume_x }}/>
      </button>
      <button
        class="icon"
        aria-label="How to play"
        data-tip="How to play"
        on.click={@shows_help = true}
      >
        "?"
      </button>
    </div>
    if save.place == :endless { <RunFigures on.choose={@shows_runs = true}/> }
  </header>
  if @shows_runs { <RunChooser on.close={@shows_runs = false}/> }
  if @shows_help { <Help on.close={@shows_help = false}/> }
  if @shows_atlas { <Atlas on.close={@shows_atlas = false}/> }
}
