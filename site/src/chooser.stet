// The controls for moving between levels and puzzles.
import icons { Icon }
import widgets/tabs { Tabs }
import ./catalog { Level, PuzzleId }
import ./game

pub view LevelTabs() {
  <Tabs
    id="levels"
    class="levels"
    aria-label="Level"
    items={Level.all}
    selected={game.id.level}
    on.select={if value != game.id.level { game.open_level(value) }}
  >
    view label(level) {
      if level == :lesson { "Learn" } else { {level.title} }
    }
  </Tabs>
}

pub view PuzzleHeading() {
  task come_into_view {
    restart on game.id

    Window.scroll("html", 0, 0)
  }

  <div class="heading">
    <h2>{game.id.title()}</h2>
    if game.save.progress.has_solved(game.id) {
      <span class="done" role="img" aria-label="You've solved this one">
        <Icon name={icons.circle_check}/>
      </span>
    }
    <small class="tally">
      "{game.save.progress.solved_count(game.id.level)} solved at this level"
    </small>
    <ArrowButton label="Previous puzzle" to={game.id.previous()} on.go={game.open(value)}>
      <Icon name={icons.chevron_left}/>
    </ArrowButton>
    <ArrowButton label="Next puzzle" to={game.next_id} on.go={game.open_next()}>
      <Icon name={icons.chevron_right}/>
    </ArrowButton>
  </div>
}

view ArrowButton(label: Str, to: PuzzleId?, children: view(), on.go: PuzzleId) {
  <button
    class="ghost icon"
    aria-label={label}
    data-tip={label}
    disabled={to is none}
    on.click={if to is some(id) { on.go(id) }}
  >
    children()
  </button>
}
