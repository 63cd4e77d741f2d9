// The Endless Valley's figures, and the choice of a run.
import icons { Icon }
import widgets/dialog
import ./news
import ./rules/flags { last_run, read_run_number }
import ./rules/words { describe_record }
import ./save
import ./session

pub view RunFigures(on.choose) {
  <div class="corner run">
    <span class="tally" data-tip="The number of columns from the nest to the perch.">
      "Distance {session.game.distance()}"
    </span>
    <span class="tally">{describe_record(news.record)}</span>
    <button data-tip="Choose another run" on.click={on.choose()}>
      "Run {save.run}"<Icon name={icons.pencil}/>
    </button>
  </div>
}

pub view RunChooser(on.close) {
  var entry = ""
  var is_refused = false

  fn submit() {
    @is_refused = read_run_number(@entry) is none
    session.start_run(read_run_number(@entry) else return)
    on.close()
  }

  <dialog.Dialog aria-label="Choose another run" on.close={on.close()}>
    <h2>"Choose another run"</h2>
    <form on.submit={submit()}>
      <p>"This is run {save.run}. Each number from 1 to {last_run} has its own land and tiles."</p>
      <label>
        "Run number"
        <input
          autofocus
          inputmode="numeric"
          autocomplete="off"
          aria-invalid={@is_refused}
          aria-describedby="run-refusal"
          value={edit @entry}
          on.input={@is_refused = false}
        />
      </label>
      <p id="run-refusal" class="danger" role="alert">
        if @is_refused {
          "A run's number has to be a whole number from 1 to {last_run}."
        }
      </p>
      <footer>
        <button type="button" on.click={on.close()}>"Cancel"</button>
        <button class="primary">"Start the run"</button>
      </footer>
    </form>
  </dialog.Dialog>
}
