import icons { Icon }

// A button that shows only an icon, and says what it does in a tooltip.
pub view ToolButton(label: Str, icon: icons.Drawing, ...button) {
  <button type="button" class="ghost icon small" aria-label={label} data-tip={label} ...>
    <Icon name={icon}/>
  </button>
}
