import widgets/toasts
import widgets/tooltips
import ./state/dragging
import ./views/phone { Phone }
import ./views/side_panel { SidePanel }
import ./views/timeline { Timeline }
import ./views/toolbar { Toolbar }
import ./views/verdict { Verdict }

view Page() {
  <div class="app" on.keydown.escape={dragging.cancel()}>
    <Toolbar/>
    <main class="workbench">
      <SidePanel/>
      <div class="stage">
        <Phone/>
      </div>
      <div class="results">
        <Verdict/>
        <Timeline/>
      </div>
    </main>
    <toasts.ToastList/>
    <tooltips.Tooltips/>
  </div>
}
