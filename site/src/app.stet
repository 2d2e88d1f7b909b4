import ./ui/commands
import ./ui/controls { Controls }
import ./ui/stream_view { StreamView }

view Page() {
  <main class="dark" on.keydown={commands.press(event)}>
    <div class="scene"><StreamView/></div>
    <Controls/>
  </main>
}
