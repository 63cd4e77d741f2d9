// A Valley for Fledglings: build a valley that a griffin chick can glide across.
import widgets/toasts
import ./dock { Dock }
import ./rules/journey { lesson_of, name_of }
import ./session
import ./stage { Stage }

view Page() {
  <main class="game light">
    <div class="view">
      <header>
        <hgroup>
          <h1>"A Valley for Fledglings"</h1>
          <h2>"{session.journey.current}. {name_of(session.journey.current)}"</h2>
          <p>{lesson_of(session.journey.current)}</p>
        </hgroup>
      </header>
      <Stage/>
    </div>
    <Dock/>
    <toasts.ToastList/>
  </main>
}
