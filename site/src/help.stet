import icons { Icon }
import widgets/dialog
import widgets/shortcuts
import ./keys

pub view Help() {
  var is_open = false

  <button class="icon" aria-label="How to play" data-tip="How to play" on.click={@is_open = true}>
    <Icon name={icons.circle_question_mark}/>
  </button>
  if @is_open {
    <dialog.Dialog aria-label="Instructions" on.close={@is_open = false}>
      <h2 tabindex="-1" autofocus>"Three shards are enough"</h2>
      <p>"A hubcap repeats itself, so copies of a few shards can be spun into a whole one."</p>
      <ol>
        <li>
          <b>"Find the center. "</b>
          "Drag each shard until its curves circle the pin. The pin glows as you get close."
        </li>
        <li>
          <b>"Count the repeats. "</b>
          "Ghost copies are sharp where they agree, and smeared where they clash."
        </li>
        <li>
          <b>"Swing the shards "</b>
          "around the pin until there’s no smear and no gap. To unpin one, pull it well off the turntable."
        </li>
      </ol>
      <details>
        <summary>"With a keyboard"</summary>
        <shortcuts.Sheet commands={keys.commands}/>
      </details>
      <footer>
        <button class="primary" on.click={@is_open = false}>"Back to the bench"</button>
      </footer>
    </dialog.Dialog>
  }
}
