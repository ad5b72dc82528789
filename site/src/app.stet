import widgets/tabs { Panel }
import widgets/toasts { ToastList }
import widgets/tooltips { Tooltips }
import ./board { Board }
import ./chooser { LevelTabs, PuzzleHeading }
import ./compass { Brass }
import ./game
import ./help { Help }
import ./inspector { Inspector, Totals }
import ./keys
import ./news { News, UnreadableNotice, UnsavedWarning }
import ./tray { Tray }

view Page() {
  <div class="page dark" on.keydown={keys.run_shortcut(event)}>
    <header class="masthead">
      <h1>"Needles " <em>"and"</em> " Hidden Poles"</h1>
      <Help/>
      <LevelTabs/>
    </header>
    <main>
      <UnreadableNotice/>
      <Panel
        id="levels"
        class="play"
        class.lesson={game.id.level == :lesson}
        style.--size="{game.position.clues.size()}"
      >
        <div class="brief"><PuzzleHeading/><Brief/><UnsavedWarning/></div>
        <div id="tabletop" class="tabletop">
          <Board key={game.id.slug()}/>
          <Totals/>
        </div>
        <div class="desk"><Tray/><News/><div class="forces"><Inspector/></div></div>
      </Panel>
    </main>
    <Brass/>
    <ToastList/>
    <Tooltips/>
  </div>
}

view Brief() {
  if game.id.lesson() is some(lesson) {
    <p class="goal"><b>"{lesson.title}. "</b>{lesson.advice}</p>
  } else {
    pairs = game.puzzle.clues.pairs
    <p class="goal">
      <b>"Find {pairs} north and {pairs} south poles. "</b>
      "North pushes and south pulls, along rows and columns. Like poles never share a side."
    </p>
  }
}
