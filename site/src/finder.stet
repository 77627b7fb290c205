// Asks for a find of the present model by its number.
import widgets/dialog
import ./rules/find { last_number }
import ./rules/request { Refusal }
import ./workshop

pub view Finder() {
  var is_open = false

  // The box would keep a held shard from being let go.
  fn open() {
    workshop.cancel_drag()
    @is_open = true
  }

  <button class="opener" on.click={open()}>"Find by number"</button>
  if @is_open { <NumberBox on.close={@is_open = false}/> }
}

view NumberBox(on.close) {
  var typed = ""
  var refusal: Refusal? = none
  live present = workshop.bench.find
  live unfinished = workshop.unfinished_find()

  fn submit() {
    workshop.open_number(@typed) catch reason {
      @refusal = reason
      return Window.focus("number")
    }

    on.close()
  }

  <dialog.Dialog class="box" aria-label="Ask for a find" on.close={on.close()}>
    <h2>"{@present.model.title} " <span>"No. {@present.number()}"</span></h2>
    <form on.submit={submit()}>
      <label>
        "Another number, from 1 to {last_number}"
        <input
          id="number"
          inputmode="numeric"
          autocomplete="off"
          autofocus
          aria-invalid={@refusal is not none}
          aria-describedby="number-warning number-refusal"
          value={edit @typed}
          on.input={@refusal = none}
        />
      </label>
      if @refusal is some(reason) {
        <p id="number-refusal" class="danger" role="alert">{wording(reason)}</p>
      }
      if @unfinished is some(at_risk) {
        <p id="number-warning" class="warning">
          "Your unfinished bench, No. {at_risk.number()}, will be replaced by any other number."
        </p>
      }
      <footer>
        <button type="button" on.click={on.close()}>"Cancel"</button>
        <button class="primary">"Dig it up"</button>
      </footer>
    </form>
  </dialog.Dialog>
}

fn wording(reason: Refusal) -> Text {
  match reason {
    :not_digits => "Type a number, using only the digits 0 to 9."
    :out_of_range => "The numbers go from 1 to {last_number}."
    :passed_over(number) =>
      "No. {number} broke in a way that makes an unfair puzzle, so it’s never dug up. Try another."
  }
}
