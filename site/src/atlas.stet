// The list of valleys, with how well each has been crossed.
import icons { Icon }
import widgets/dialog
import ./news
import ./rules/places { Place, name_of, title_of }
import ./rules/words { describe_record }
import ./save
import ./session

pub view Atlas(on.close) {
  <dialog.Dialog aria-label="Valleys" on.close={on.close()}>
    <h2>"Valleys"</h2>
    <ol class="atlas">
      <Entry place={:endless} on.open={on.close()}/>
      for number in 1..=save.journey.last_listed() {
        <Entry place={:valley(number)} on.open={on.close()}/>
      }
    </ol>
    <footer><button on.click={on.close()}>"Close"</button></footer>
  </dialog.Dialog>
}

view Entry(place: Place, on.open) {
  <li>
    <button
      class="ghost"
      aria-label={name_of(place)}
      aria-current={place == save.place}
      on.click={
        session.open(place)
        on.open()
      }
    >
      {title_of(place)}
    </button>
    if place is :valley(number) {
      if save.journey.visits.get(number)?.most_plumes is some(count) {
        <Plumes count={count}/>
      } else {
        <small>"Not crossed yet"</small>
      }
    } else {
      <small>{describe_record(news.record)}</small>
    }
  </li>
}

pub view Plumes(count: Int) {
  <span class="plumes" role="img" aria-label="Crossed with {count.with_noun("plume", "plumes")}">
    for i in 0..3 {
      <span class.missed={i >= count}><Icon name={icons.feather}/></span>
    }
  </span>
}
