// The dares that the player has won.
import storage
import widgets/toasts
import ./dares { Dare }

live saved = storage.slot("dares", List<Dare>())
pub live won = @saved.value

pub fn award(met: [Dare]) {
  for dare in met {
    if @won.has(dare) { continue }
    @saved.change(it => if not it.has(dare) { it.push(dare) })
    toasts.show("You won a star: {dare.title}!", kind: :success)
  }
}
