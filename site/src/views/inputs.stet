// Small controls that several panels use.
import icons { Icon }

pub view IconButton(label: Str, icon: icons.Drawing, ...button) {
  <button type="button" class="ghost icon" aria-label={label} data-tip={label} ...>
    <Icon name={icon}/>
  </button>
}

// A whole number that takes effect on Enter, or when the focus leaves. The field then shows the
// number that was accepted, which may not be the one that was typed.
pub view NumberField(label: Str, amount: Int, on.set: Int) {
  <input
    class="amount"
    type="number"
    aria-label={label}
    value="{amount}"
    on.change={
      if value.to_float() is some(typed) { on.set(typed.round().to_int_clamped(-99_999, 99_999)) }
    }
  />
}
