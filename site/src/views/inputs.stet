// Small controls that several panels use.
import icons { Icon }
import ../rules/scene { Name, max_name_size }
import ./guard { ItemButton }

pub view IconButton(label: Str, icon: icons.Drawing, on.click, ...button) {
  <ItemButton class="ghost icon" aria-label={label} data-tip={label} on.click={on.click()} ...>
    <Icon name={icon}/>
  </ItemButton>
}

// A whole number that takes effect on Enter, or when the focus leaves. The field then shows the
// number that was accepted, which may not be the one that was typed.
pub view NumberField(label: Str, amount: Int?, on.set: Int) {
  <input
    class="amount"
    type="number"
    aria-label={label}
    value={if amount is some(number) { "{number}" } else { "" }}
    on.change={
      if value.to_float() is some(typed) { on.set(typed.round().to_int_clamped(-99_999, 99_999)) }
    }
  />
}

// A name that takes effect as a number does. A blank one is ignored, and a long one is cut short.
pub view NameField(label: Str, name: Str, on.set: Name) {
  <label>
    {label}
    <input
      value={name}
      on.change={
        if Name.of(value.trim().first_bytes(max_name_size)) is some(typed) { on.set(typed) }
      }
    />
  </label>
}
