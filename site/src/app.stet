// A Valley for Fledglings: build a valley that a griffin chick can glide across.
import widgets/dialog
import widgets/toasts
import widgets/tooltips
import ./dock { Dock }
import ./heading { Heading }
import ./keys
import ./stage { Stage }

view Page() {
  <main class="game light" on.keydown={keys.press(event)}>
    <div class="view">
      <Heading/>
      <Stage/>
    </div>
    <Dock/>
    <dialog.ConfirmDialog/>
    <toasts.ToastList/>
    <tooltips.Tooltips/>
  </main>
}
