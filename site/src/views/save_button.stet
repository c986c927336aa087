import icons { Icon }
import ../rules/preview { Preview }
import ../state/saved_cases
import ./guard { ItemButton }

const retry_tip =
  "Not saved, so a reload would lose it. Export it, or make room and press to try again."

// Saves a touch as a test case, and then says whether it could.
pub view SaveButton(preview: Preview, save: Str = "Save", saved: Str = "Saved", ...button) {
  live standing = saved_cases.standing(preview.trial)

  <ItemButton
    class.not-saved={@standing is :not_saved}
    data-tip={if @standing is :not_saved { retry_tip } else { none }}
    disabled={@standing is :saved}
    on.click={saved_cases.save(preview)}
    ...
  >
    match @standing {
      :absent => { <Icon name={icons.bookmark_plus}/> {save} }
      :not_saved => { <Icon name={icons.rotate_cw}/> "Not saved" }
      :saved => { <Icon name={icons.check}/> {saved} }
    }
  </ItemButton>
}
