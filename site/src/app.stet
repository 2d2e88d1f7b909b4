import ./ui/stream_view { StreamView }

view Page() {
  <main class="dark">
    <div class="scene"><StreamView/></div>
  </main>
}
