// A Valley for Fledglings: build a valley that a griffin chick can glide across.
import widgets/dialog
import widgets/toasts
import widgets/tooltips
import ./dock { Dock }
import ./draw/pen { CanvasLettering, Lettering }
import ./heading { Heading }
import ./keys
import ./marker { EdgeMarker }
import ./stage { Stage }

with Lettering = CanvasLettering {}

view Page() {
  <main class="game light" on.keydown={keys.press(event)}>
    <div class="view">
      <Heading/>
      <Stage/>
      <EdgeMarker/>
    </div>
    <Dock/>
    <dialog.ConfirmDialog/>
    <toasts.ToastList/>
    <tooltips.Tooltips/>
  </main>
}
