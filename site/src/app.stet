import widgets/dialog
import widgets/toasts
import ./ui/commands
import ./ui/controls { Controls }
import ./ui/gauges { Gauges }
import ./ui/stream_view { StreamView }

view Page() {
  <main class="dark" on.keydown={commands.press(event)}>
    <div class="scene"><StreamView/><Gauges/></div>
    <Controls/>
    <dialog.ConfirmDialog/>
    <toasts.ToastList/>
  </main>
}
