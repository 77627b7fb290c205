import icons { Icon }
import widgets/dialog
import widgets/shortcuts
import ./keys

pub view Help() {
  var is_open = false

  <button class="icon" aria-label="How to play" data-tip="How to play" on.click={@is_open = true}>
    <Icon name={icons.circle_question_mark}/>
  </button>
  if @is_open {
    <dialog.Dialog aria-label="Instructions" on.close={@is_open = false}>
      <h2 tabindex="-1" autofocus>"Three shards are enough"</h2>
      <p>"A hubcap repeats itself, so copies of a few shards can be spun into a whole one."</p>
      <ol>
        <li>
          <b>"Pin each shard. "</b>
          "Drag it until its curves circle the pin, which glows as you get close. To unpin it, pull it well off the turntable."
        </li>
        <li><b>"Switch the copies off, "</b>"to see the shards alone."</li>
        <li>
          <b>"Fit them together. "</b>
          "Swing a shard over another until it catches. An overlap is sharp if they agree, and smeared if they clash."
        </li>
        <li>
          <b>"Solder each fit. "</b>
          "The piece swings as one, and stays on the pin. A fit can be a false one, and Unsolder parts them all."
        </li>
        <li>
          <b>"Count the repeats. "</b>
          "Choosing a count brings the ghost copies back. Find the one that leaves no smear and no gap."
        </li>
      </ol>
      <p>"Or leave the copies on, and swing each shard until its copies match."</p>
      <p>
        "Every find has a number, such as No. 40. The same model and number give everyone the same shards, so use "
        <b>"Find by number"</b>
        " to try one again, or to try a friend’s."
      </p>
      <details>
        <summary>"With a keyboard"</summary>
        <shortcuts.Sheet commands={keys.commands}/>
      </details>
      <footer>
        <button class="primary" on.click={@is_open = false}>"Back to the bench"</button>
      </footer>
    </dialog.Dialog>
  }
}
