import widgets/toasts
import widgets/tooltips
import ./state/dragging
import ./state/editor
import ./state/recorder
import ./views/close_up { CloseUp }
import ./views/explorer { Explorer }
import ./views/phone { Phone }
import ./views/recording_pad { RecordButton }
import ./views/side_panel { SidePanel }
import ./views/timeline { Timeline }
import ./views/toolbar { Toolbar }
import ./views/verdict { Verdict }

view Page() {
  <div class="app" on.keydown.escape={back_out()}>
    <Toolbar/>
    <main class="workbench">
      <SidePanel/>
      <div class="stage">
        <Phone/>
        <RecordButton/>
        <CloseUp/>
      </div>
      <div class="results">
        <Verdict/>
        <Timeline/>
        <Explorer/>
      </div>
    </main>
    <toasts.ToastList/>
    <tooltips.Tooltips/>
  </div>
}

fn back_out() {
  if recorder.is_on { return recorder.stop() }
  if dragging.is_under_way { dragging.cancel() } else { editor.look_away() }
}
