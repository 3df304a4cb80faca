// A short field guide to the world, with its keys.
import icons { Icon }
import widgets/dialog
import widgets/shortcuts
import ../life/contest { share }
import ../rules/mind { Temperament }
import ./keys
import ./nameplates { Picture }
import ./parts { Swatch }
import ./rosettes
import ./words

pub view Guide(on.close) {
  <dialog.Dialog class="guide" aria-label="Field guide" on.close={on.close()}>
    <h2 tabindex="-1" autofocus>"Field guide"</h2>
    <p>
      "Each potter wasp builds a jar from six pellets of mud, lays one egg in it, and stocks it with up to six caterpillars. "
      "Her grub needs from three to five. A seventh pellet seals the jar for good."
    </p>
    <p>
      "Cuckoo wasps time her trips. A cuckoo's dial turns pink once she knows the routine, and if a trip is long enough she slips in an egg of her own. "
      "A mother only knows of the cuckoos that she has seen. "
      "She sees even a still one in the bright part of her cone of light, but only a moving one in the faint part, and while she guards or chases it's all bright."
    </p>
    <ul>
      for temperament in Temperament.all {
        <li>
          <Swatch hex={temperament.hex}/><b>" {temperament.label}. "</b>{words.habit(temperament)}
        </li>
      }
    </ul>
    <p>
      "Tap to put out mud and caterpillars, near the ledges or far away. The garden only adds its own when they run short. "
      "Tap a wasp or a pot to learn about it. Drag to look around, and scroll or pinch to zoom. "
      "On a keyboard, the arrows move a cross, and Enter taps there."
    </p>
    <p>
      "The Undo button "<Icon name={icons.undo_2}/>
      ", or the Z key, takes back your last tap that put out a supply or swept one away. "
      "It goes back one step, and doesn't turn back time."
    </p>
    <p>
      "Until the fourth dusk, you can back one mother a summer, from her card. "
      "Your share is then {share.pellets} pellets and {share.caterpillars} caterpillars, and your basket holds what you haven't used. "
      "Your supplies carry a flag. Any mother may take from them, and sweeping one puts what's left of it back. "
      "If she judges best, her ledge gets a rosette for good."
    </p>
    <p class="row">
      <b class="rosettes">{words.rosette_count(rosettes.ledges.size)}</b>
      <button
        type="button"
        class="small"
        disabled={rosettes.ledges.is_empty()}
        on.click={rosettes.ask_to_take_down()}
      >
        "Take down the rosettes"
      </button>
    </p>
    <p>
      "On hatching day, a small nameplate counts her daughters "<Picture count={:daughters}/>
      ", the cuckoos from her jars "<Picture count={:cuckoos}/>
      " and the jars that she lost "<Picture count={:lost}/>"."
    </p>
    <details class="wide-only">
      <summary>"Keys"</summary><shortcuts.Sheet commands={keys.commands()}/>
    </details>
    <footer>
      <button type="button" class="primary" on.click={on.close()}>"Back to the wall"</button>
    </footer>
  </dialog.Dialog>
}
