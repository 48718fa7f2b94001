// The list of villages: what each wants, where it is, and where it has been.
import ./rules/border { Country }
import ./rules/game { years }
import ./rules/valley { Village }
import ./session
import ./words

const headlines_shown = 3

pub view Ledger(countries: [Country]) {
  live valley = session.game.valley

  <section class="ledger" aria-label="The villages">
    <h3 class="tally">
      "{@valley.count_home(countries)} of {@valley.villages.size} villages at home"
    </h3>
    <ul>
      for i, village in @valley.villages key i {
        <Entry number={i} village={village} country={countries[i]}/>
      }
    </ul>
  </section>
}

view Entry(number: Size, village: Village, country: Country) {
  live is_home = country == village.wish
  live prospect = if session.is_over { none } else { words.prospect(session.forecasts, number) }

  <li>
    <svg class="flag {village.wish.name}" viewBox="0 0 18 12" aria-hidden="true">
      <path d={if village.wish == :ambria { "M0 0 18 6 0 12Z" } else { "M0 0H18L12 6 18 12H0Z" }}/>
    </svg>
    <span class="who">
      <strong>{village.name}</strong>" " <small>"wants {village.wish.title}"</small>
    </span>
    <span class="standing" class.home={@is_home}>
      if @is_home { "Home" } else { "Stranded" }
      if @prospect is some(hint) { <small class="prospect">" {hint}"</small> }
    </span>
    <Ribbon number={number}/>
  </li>
}

// A stripe for each year's map, in the color of the country that the village was in.
view Ribbon(number: Size) {
  live history = session.game.surveys.map(survey => survey.countries[number])
  live years_at_home = @history.count(it => it == session.game.valley.villages[number].wish)

  <svg
    class="ribbon"
    viewBox="0 0 {years} 1"
    preserveAspectRatio="none"
    role="img"
    aria-label="At home on {@years_at_home} of {@history.size} maps"
  >
    for year, country in @history key year {
      <rect class={country.name} x={year} width="1.1" height="1"/>
    }
  </svg>
}

pub view Chronicle() {
  live events = session.game.events
  live first = max(@events.size - headlines_shown, 0)

  <div class="chronicle" role="log" aria-label="Latest news">
    for i in @first..@events.size { <p>{words.headline(session.game.valley, @events[i])}</p> }
  </div>
}
