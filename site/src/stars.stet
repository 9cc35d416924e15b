// The dares and the puzzles that the player has won.
import storage
import widgets/toasts
import ./dares { Dare }
import ./puzzles { Puzzle }

live saved_dares = storage.slot("dares", List<Dare>())
pub live won_dares = @saved_dares.value

live saved_puzzles = storage.slot("puzzles", List<Puzzle>())
pub live won_puzzles = @saved_puzzles.value

pub fn award_dares(met: [Dare]) {
  for dare in met {
    if @won_dares.has(dare) { continue }
    @saved_dares.change(it => if not it.has(dare) { it.push(dare) })
    announce(dare.title)
  }
}

pub fn award_puzzle(puzzle: Puzzle) {
  if @won_puzzles.has(puzzle) { return }
  @saved_puzzles.change(it => if not it.has(puzzle) { it.push(puzzle) })
  announce(puzzle.title)
}

fn announce(title: Str) { toasts.show("You won a star: {title}!", kind: :success) }
