import widgets/tooltips
import ./views/phone { Phone }
import ./views/timeline { Timeline }
import ./views/toolbar { Toolbar }
import ./views/verdict { Verdict }

view Page() {
  <div class="app">
    <Toolbar/>
    <main class="workbench">
      <div class="stage">
        <Phone/>
      </div>
      <div class="results">
        <Verdict/>
        <Timeline/>
      </div>
    </main>
    <tooltips.Tooltips/>
  </div>
}
