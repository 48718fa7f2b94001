// The maps in the atlas: a past year at full size, the same as a thumbnail, and all years at once.
import browser
import ../rules/border { Country }
import ../rules/dam
import ../rules/game { Game }
import ../rules/meander { height, width }
import ./land
import ./sheet { Fit, Sheet, deep, paper, wash }
import ./villages
import ./water

pub table Decade | label: Str | color: Literal {
  first          | "1901–10"  | "#9583b8"
  second         | "1911–20"  | "#56a79b"
  third          | "1921–30"  | "#a6bf5f"
  fourth         | "1931–40"  | "#ec9450"
  fifth          | "1941–50"  | "#b9553f"
}

pub fn draw_year(map: Sheet, game: Game, year: Size, shows_courses: Bool) {
  survey = game.surveys[year]
  land.draw_countries(map, survey.channel)
  if shows_courses { draw_courses(map, game, year) }
  draw_lakes(map, game, year, 17.0)
  water.draw_river(map, survey.channel, 0.0)
  water.draw_dam(map, dam.capacity)
  for i, village in game.valley.villages {
    villages.draw_village(map, village, survey.countries[i], 0.0)
  }
}

// A lake lies in an old course, so it's drawn wide enough to cover one.
fn draw_lakes(map: Sheet, game: Game, year: Size, lake_width: F64) {
  for lake in game.river.lakes_by(year) {
    water.draw_clear_lake(map, lake, F64(year + 1), lake_width)
  }
}

// Every bed that the river has had, after Harold Fisk's maps of the Mississippi. The first is the
// one that the keeper found it in.
fn draw_courses(map: Sheet, game: Game, last_year: Size) {
  for year in 0..=last_year {
    map.trace(if year == 0 { game.valley.river.channel } else { game.surveys[year - 1].channel })
    if year % 2 == 0 { map.stroke("rgb(59 47 38 / 0.4)", 13.4) }
    map.stroke(Decade.all[max(year - 1, 0) / 10].color, 12.0)
  }
}

// A village at home is a solid dot, and a stranded one is a ring.
pub fn draw_thumbnail(canvas: HTMLCanvasElement, game: Game, year: Size) {
  map = Sheet(canvas, Fit { scale: 0.12, density: 2.0, is_upright: false })
  survey = game.surveys[year]
  map.pen.fill_style = paper
  map.pen.fill_rect(0, 0, width, height)
  for country in Country.all {
    land.trace_country(map, country, survey.channel)
    map.fill(wash(country, 0.35))
  }

  draw_lakes(map, game, year, 28.0)
  map.trace(survey.channel)
  map.stroke("#2f7ba3", 17.0)
  for i, village in game.valley.villages {
    map.trace_circle(village.place.x, village.place.y, 22)
    map.fill(if survey.countries[i] == village.wish { deep(village.wish) } else { "white" })
    map.stroke(deep(village.wish), 10.0)
  }
}
