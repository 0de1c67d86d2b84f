import ./views/stage { Stage }
import ./views/timeline { Timeline }

view Page() {
  <div class="app dark">
    <header class="top">
      <h1>"A Tower Settling Upward"</h1>
    </header>
    <main>
      <Stage/>
      <Timeline/>
    </main>
  </div>
}
