// What a part of an SVG shows, the whole shows too.
part of diagram

proof fn includes_parts(whole: Html, middle: Html) {
  require includes(whole, middle)
  claim every part: Html {
    if includes(middle, part) { includes(whole, part) }
  }
}

proof fn still_shows_junction(
  whole: Html,
  part: Html,
  junction: JunctionShape,
  placed: PlacedJunction,
) {
  require includes(whole, part), shows_junction(part, junction, placed)
  claim shows_junction(whole, junction, placed)

  includes_parts(whole, part)
}

proof fn still_shows_section(
  whole: Html,
  part: Html,
  shape: [JunctionShape],
  places: [PlacedJunction],
) {
  require includes(whole, part), shows_section(part, shape, places)
  claim shows_section(whole, shape, places)

  prove every at, junction in shape { shows_junction(whole, junction, places[at]) } by {
    still_shows_junction(whole, part, junction, places[at])
  }
}

pub proof fn still_shows(whole: Html, part: Html, sections: [Section], layout: Layout) {
  require whole.text().contains(part.text()), shows(part, sections, layout)
  claim shows(whole, sections, layout)

  prove every at, section in sections {
    shows_section(whole, section.shape, layout.junctions.get(at) else [])
  } by {
    still_shows_section(whole, part, section.shape, layout.junctions.get(at) else [])
  }
}
