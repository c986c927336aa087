// Lists the fixes, while a case that counts is failing.
import ../rules/advice { Advice, Fix }
import ../rules/fix_names { describe, in_words }
import ../state/fixing
import ./guard { Guard, ItemButton }

pub view FixList() {
  <section class="fixes" aria-label="Fixes" aria-busy={fixing.is_searching}>
    <header>
      <h3>"Fixes"</h3>
      <span class="note" role="status">
        if fixing.is_searching { "Looking for fixes…" }
      </span>
    </header>
    if fixing.advice is some(advice) and not fixing.is_slow {
      <ol>
        for fix in advice.fixes key fix {
          // A fix goes by ids, which another screen's gestures can have too.
          <Guard meaning={describe(fix.change, advice.brief.scene)}>
            <Row advice={advice} fix={fix}/>
          </Guard>
        }
      </ol>
      if advice.fixes.is_empty() and not fixing.is_searching {
        <p class="note">"No single change helps without breaking a passing case."</p>
      }
    }
  </section>
}

view Row(advice: Advice, fix: Fix) {
  live title = describe(fix.change, advice.brief.scene)

  <li>
    <span class="change">
      {@title}
      if fix.change is :threshold(_, setting, _) {
        <small>"Works at {in_words(fix.values, setting)}"</small>
      }
    </span>
    <span class="promise">"{fix.passes} of {advice.brief.goals.size} would pass"</span>
    <ItemButton
      class="small"
      aria-label="Apply: {@title}"
      disabled={fixing.is_searching}
      on.click={fixing.apply(fix)}
    >
      "Apply"
    </ItemButton>
  </li>
}
