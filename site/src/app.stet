import widgets/toasts
import widgets/tooltips
import ./state/gesture
import ./views/panel { Panel }
import ./views/stage { Stage }
import ./views/timeline { Timeline }
import ./views/top_bar { TopBar }

view Page() {
  <div class="app dark" on.keydown.escape={gesture.call_off()}>
    <TopBar/>
    <main>
      <Stage/>
      <Timeline/>
      <Panel/>
    </main>
    <tooltips.Tooltips/>
    <toasts.ToastList/>
  </div>
}
