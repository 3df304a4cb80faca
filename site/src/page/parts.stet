// Small views that the toolbar, the cards, the nameplates and the dialogs share.
import icons { Icon }

pub view IconButton(label: Str, children: view(), ...button) {
  <button type="button" class="ghost icon" aria-label={label} data-tip={label} ...>
    children()
  </button>
}

pub view Swatch(hex: u32) {
  <span
    class="swatch"
    style.background-color="rgb({hex >> 16} {(hex >> 8) & 255} {hex & 255})"
  ></span>
}

// This marks the mother who's backed. It takes the place of her swatch, and has that in its middle.
pub view Star(hex: u32) {
  <span class="star" role="img" aria-label="Backed">
    <Icon name={icons.star}/><Swatch hex={hex}/>
  </span>
}
