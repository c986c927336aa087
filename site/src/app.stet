import widgets/dialog
import widgets/toasts
import widgets/tooltips
import ./state/commands
import ./state/editor
import ./views/close_up { CloseUp }
import ./views/explorer { Explorer }
import ./views/help { Help }
import ./views/phone { Phone }
import ./views/recording_pad { RecordButton }
import ./views/side_panel { SidePanel }
import ./views/timeline { Timeline }
import ./views/toolbar { Toolbar }
import ./views/verdict { Verdict }

view Page() {
  <div class="app" on.keydown={commands.press(event)}>
    <Toolbar/>
    <main class="workbench">
      <SidePanel/>
      <div class="stage">
        <Phone/>
        <RecordButton/>
        <CloseUp/>
      </div>
      <div class="results">
        if editor.is_unreadable {
          <p class="alert warning">
            "The layout and touch stored in this browser can't be read. An edit will replace them."
          </p>
        }
        <Verdict/>
        <Timeline/>
        <Explorer/>
      </div>
    </main>
    if commands.shows_help { <Help/> }
    <dialog.ConfirmDialog/>
    <toasts.ToastList/>
    <tooltips.Tooltips/>
  </div>
}
