// The list of dares, with a star for each that has been won.
import icons { Icon }
import ./dares { Dare }
import ./stars

pub view DareList() {
  <section class="dares" aria-label="Dares">
    <h2>"Dares " <small>"{Dare.all.count(it => stars.won.has(it))} of {Dare.all.size}"</small></h2>
    <ul>
      for dare in Dare.all {
        is_won = stars.won.has(dare)
        <li class="panel" class.won={is_won}>
          <span class="star" role="img" aria-label={if is_won { "Won" } else { "Not won yet" }}>
            <Icon name={icons.star}/>
          </span>
          <div><b>{dare.title}</b><small>{dare.task}</small></div>
        </li>
      }
    </ul>
  </section>
}
