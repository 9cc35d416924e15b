// The lists of dares and puzzles, with a star for each that has been won.
import icons { Icon }
import ./dares { Dare }
import ./play
import ./puzzles { Puzzle, goal }
import ./stars
import ./workshop

pub view DareList() {
  live won_count = Dare.all.count(it => stars.won_dares.has(it))

  <section class="dares" aria-label="Dares">
    <h2>"Dares " <small>"{@won_count} of {Dare.all.size}"</small></h2>
    <ul>
      for dare in Dare.all {
        <Card title={dare.title} task={dare.task} is_won={stars.won_dares.has(dare)}/>
      }
    </ul>
  </section>
}

pub view PuzzleList() {
  live won_count = Puzzle.all.count(it => stars.won_puzzles.has(it))

  <section class="puzzles" aria-label="Puzzles">
    <h2>"Puzzles " <small>"{@won_count} of {Puzzle.all.size}"</small></h2>
    <ul>
      for puzzle in Puzzle.all {
        <Card title={puzzle.title} task={puzzle.task()} is_won={stars.won_puzzles.has(puzzle)}>
          <button aria-label="Try {puzzle.title}" on.click={try_puzzle(puzzle)}>"Try"</button>
        </Card>
      }
    </ul>
  </section>
}

// The list is far below the lot, so this brings the player back up.
fn try_puzzle(puzzle: Puzzle) {
  play.open_shot(puzzle)
  workshop.choose(goal(puzzle)[0].0)
  Window.scroll_to("top")
  Window.focus("go")
}

view Card(title: Str, task: Str, is_won: Bool, children: view() = view() {}) {
  <li class="panel" class.won={is_won}>
    <span class="star" role="img" aria-label={if is_won { "Won" } else { "Not won yet" }}>
      <Icon name={icons.star}/>
    </span>
    <div><b>{title}</b><small>{task}</small></div>
    children()
  </li>
}
