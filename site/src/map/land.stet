// The two countries, tinted by hand as in an old atlas.
import browser
import ../rules/border { Country }
import ../rules/meander { height }
import ../rules/point { Point }
import ./sheet { Sheet, deep, wash }

// A country is everything between the channel and its own edge of the map.
pub fn trace_country(map: Sheet, country: Country, channel: [Point]) {
  edge = if country == :ambria { -10.0 } else { height + 10.0 }
  map.trace(channel)
  map.pen.line_to(channel[channel.size - 1].x, edge)
  map.pen.line_to(channel[0].x, edge)
  map.pen.close_path()
}

// The tint is laid on more thickly along the border.
pub fn draw_countries(map: Sheet, channel: [Point]) {
  for country in Country.all {
    map.pen.save()
    trace_country(map, country, channel)
    map.fill(wash(country, if country == :ambria { 0.22 } else { 0.17 }))
    map.pen.clip()
    map.trace(channel)
    map.stroke(wash(country, 0.16), 46.0)
    map.stroke(wash(country, 0.3), 27.0)
    map.pen.restore()
    name_country(map, country)
  }
}

// The names go in the corners by the dam, out of the river's way.
fn name_country(map: Sheet, country: Country) {
  (x, from_edge) = if map.fit.is_upright { (48.0, 165.0) } else { (24.0, 86.0) }
  is_cramped = map.fit.is_upright or map.fit.scale < 0.33
  (size, spacing) = if is_cramped { (19, "2px") } else { (24, "6px") }
  y = if country == :ambria { from_edge } else { height - from_edge }
  map.symbol(Point { x, y }, () => {
    map.pen.text_align = if map.fit.is_upright { :center } else { :left }
    map.pen.letter_spacing = spacing
    map.write(country.title.upper_ascii(), 0, 0, "{size}px", deep(country))
  })
}
