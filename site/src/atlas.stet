// The list of valleys, with how well each has been crossed.
import icons { Icon }
import widgets/dialog
import ./rules/journey { ValleyNumber, name_of }
import ./session

pub view Atlas(on.close) {
  <dialog.Dialog aria-label="Valleys" on.close={on.close()}>
    <h2>"Valleys"</h2>
    <ol class="atlas">
      for number in 1..=session.journey.last_listed() {
        <Entry
          number={number}
          on.open={
            session.open(number)
            on.close()
          }
        />
      }
    </ol>
    <footer><button on.click={on.close()}>"Close"</button></footer>
  </dialog.Dialog>
}

view Entry(number: ValleyNumber, on.open) {
  live most_plumes = session.journey.visits.get(number)?.most_plumes

  <li>
    <button
      class="ghost"
      aria-label={name_of(number)}
      aria-current={number == session.journey.current}
      on.click={on.open()}
    >
      "{number}. {name_of(number)}"
    </button>
    if @most_plumes is some(count) {
      <Plumes count={count}/>
    } else {
      <small>"Not crossed yet"</small>
    }
  </li>
}

pub view Plumes(count: Int) {
  <span class="plumes" role="img" aria-label="Crossed with {count.with_noun("plume", "plumes")}">
    for i in 0..3 {
      <span class.missed={i >= count}><Icon name={icons.feather}/></span>
    }
  </span>
}
