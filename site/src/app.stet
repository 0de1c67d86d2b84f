import widgets/dialog
import widgets/toasts
import widgets/tooltips
import ./state/commands
import ./views/help { Help }
import ./views/panel { Panel }
import ./views/stage { Stage }
import ./views/timeline { Timeline }
import ./views/top_bar { TopBar }

view Page() {
  <div class="app dark" on.keydown={commands.press(event)}>
    <TopBar/>
    <main>
      <Stage/>
      <Timeline/>
      <Panel/>
    </main>
    if commands.shows_help { <Help/> }
    <dialog.ConfirmDialog/>
    <tooltips.Tooltips/>
    <toasts.ToastList/>
  </div>
}
