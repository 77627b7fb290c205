// Plays at random, and compares the page with a plain account of what the player has done.
import random
import test_tabs { css, wait }
import ./rules/bench { Bench }
import ./rules/catalog { Model }
import ./rules/find { Find, Number }
import ./testing/player { Player }
import ./testing/saves { fence_of, star_entry }
import ./testing/tabs { open_page }

with test_tabs

type Step = nail(Model) | dig | pin | choose | restore | reload | ask(Number)

// The test's player has the bench that's on show, unless that's a hung cap.
data Account {
  hung: Map<Model, Find>,
  unfinished: Map<Model, Bench> = Map(),
  model: Model = :daisy,
  shows_cap: Bool = false,
}

fn Account.possible_steps(self) -> List<Step> {
  anywhere: List<Step> = [:nail(:desert_star), :nail(:daisy), :reload, :ask(1), :ask(40)]
  anywhere + if @shows_cap { [:dig, :dig] } else { [:pin, :choose, :restore] }
}

fn Account.open(edit self, edit player: Player, model: Model) {
  (@model, @shows_cap) = (model, @hung.has(model))
  player.bench = @unfinished.get(model) else Bench(Find { model }, player.room)
}

fn pin_next(edit player: Player) {
  order = [1, 0, 2]
  if order.get(player.bench.pinned_count()) is some(index) { player.pin(index) }
}

fn Account.take_step(edit self, edit player: Player, step: Step) {
  match step {
    :nail(model) => {
      player.tab.click(css("#nail-{model.name}"))
      return @open(edit player, model)
    }
    :reload => {
      player.tab.reload()
      first_missing = Model.all.first_where(model => not @hung.has(model))
      if @shows_cap { @open(edit player, first_missing else Model.desert_star) }
      return
    }
    :dig => {
      player.tab.click(
        if @unfinished.has(@model) { "Back to the dig" } else { "Dig up another like it" }
      )
      next = Find { model: @model, edition: @hung[@model].edition + 1 }
      player.bench = @unfinished.get(@model) else Bench(next, player.room)
      @shows_cap = false
    }
    :ask(number) => {
      player.tab.click("Find by number")
      expect player.tab.is_visible(css("#number-warning"))
        == (not @shows_cap or @unfinished.has(@model))
      player.enter("{number}")

      // This doesn't call `Find.numbered`, so that a slip there can't change the account too.
      asked = Find { model: @model, edition: u16(number - 1) }
      is_own = @unfinished.get(@model)?.find == asked
      player.bench = if is_own { @unfinished[@model] } else { Bench(asked, player.room) }
      @shows_cap = false
    }
    :pin => pin_next(edit player)
    :choose => player.choose(if player.bench.count == 9 { 4 } else { 9 })
    :restore => {
      for _ in 0..3 { pin_next(edit player) }
      player.finish()
      @hung[@model] = player.bench.find
      _ = @unfinished.swap_remove(@model)
      @shows_cap = true
      return
    }
  }

  @unfinished[@model] = player.bench
}

fn Account.compare(self, player: Player) {
  wait(100ms)
  expect player.tab.is_visible("{@model.year} {@model.title}")
  on_show = if @shows_cap { @hung[@model] } else { player.bench.find }
  expect player.number() == "No. {on_show.edition + 1}"
  expect player.tally() == "{@hung.size} of 9 on the fence"
  expect player.tab.is_visible("Restored!") == @shows_cap
  if @shows_cap {
    expect player.has_chosen(@hung[@model].story().count)
    expect player.tab.is_visible("Back to the dig") == @unfinished.has(@model)
  } else {
    expect player.has_pinned(player.bench.pinned_count()) and player.has_chosen(player.bench.count)
  }
}

test "wherever the player goes, every cap and every unfinished bench stays in reach" {
  set_time_limit(4m)
  var rng = random.new(each(1, 2, 3))
  tab = open_page(fence: fence_of([star_entry]), is_still: true)
  var player = Player(tab, find: Find { model: :daisy })
  var account = Account { hung: Map.of([Model.desert_star], model => (model, Find { model })) }
  for _ in 0..32 {
    steps = account.possible_steps()
    account.take_step(edit player, steps[rng.below(steps.size)])
    account.compare(player)
  }
}
