import widgets/tooltips
import ./views/stage { Stage }
import ./views/timeline { Timeline }
import ./views/top_bar { TopBar }

view Page() {
  <div class="app dark">
    <TopBar/>
    <main>
      <Stage/>
      <Timeline/>
    </main>
    <tooltips.Tooltips/>
  </div>
}
