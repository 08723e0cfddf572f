import icons { Icon }
import ./views/timeline { Timeline }

view Page() {
  <div class="app dark">
    <header class="top-bar">
      <h1><Icon name={icons.audio_lines}/>"Music Under Speech"</h1>
    </header>
    <main><Timeline/></main>
  </div>
}
