// What a part of an SVG shows, the whole shows too.
part of diagram

proof fn still_shows_junction(
  whole: Html,
  part: Html,
  junction: JunctionShape,
  placed: PlacedJunction,
) {
  require includes(whole, part), shows_junction(part, junction, placed)
  claim shows_junction(whole, junction, placed)
}

proof fn still_shows_section(
  whole: Html,
  part: Html,
  shape: [JunctionShape],
  places: [PlacedJunction],
) {
  require includes(whole, part), shows_section(part, shape, places)
  claim shows_section(whole, shape, places)
}

proof fn still_shows(whole: Html, part: Html, sections: [Section], layout: Layout) {
  require includes(whole, part), shows(part, sections, layout)
  claim shows(whole, sections, layout)
}
