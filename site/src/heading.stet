// The valley's name and the chick's feathers, which lie over the sky.
import icons { Icon }
import ./rules/game { feathers_per_spring }
import ./rules/journey { lesson_of, name_of }
import ./session

pub view Heading() {
  live number = session.journey.current

  <header>
    <hgroup>
      <h1>"A Valley for Fledglings"</h1>
      <h2>"{@number}. {name_of(@number)}"</h2>
      <p>{lesson_of(@number)}</p>
    </hgroup>
    <div class="corner">
      <span
        class="tally"
        data-tip="Every {feathers_per_spring} feathers add a step to the chick's leap."
      >
        <Icon name={icons.bird}/>"{session.game.feathers} feathers · leap +{session.game.spring()}"
      </span>
      <span class="tally plumes" data-tip="Glide through a plume, at just its height, to catch it.">
        <Icon name={icons.feather}/>
        "{session.plumes_caught} of {session.game.level.valley.plumes.size} plumes"
      </span>
    </div>
  </header>
}
