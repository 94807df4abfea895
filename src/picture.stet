// Makes the whole SVG file: a heading, the graph on its bridge and water, and a legend.
import markup
import ./berths
import ./causality { CausalGraph }
import ./diagram
import ./labels
import ./layout { Layout }
import ./panels { Panel }
import ./placement { Spot, caption_room }
import ./report
import ./rim
import ./sections { Section }
import ./symbols

const style: Html = embed "style.html"
const margin = 36
const legend_width = 800
const legend_height = 104
const legend_row_height = 40
const title_font_size = 24
const warning_font_size = 12
const warning_height = 20
const wavelength = 48

pub fn draw(title: Str, graph: CausalGraph, is_folded: Bool) -> Text {
  page(title, report.summary(graph), panels.of_graph(berths.arranged(graph, is_folded), is_folded))
    .xml()
}

fn page(title: Str, summary: Str, panels: [Panel]) -> Html {
  // Each junction and each component of each panel is drawn, where the layout put it.
  claim diagram.shows(result, panels.flat_map(panel => panel.sections), layout.arrange(panels))

  placed = layout.arrange(panels)
  sections = panels.flat_map(panel => panel.sections)
  (opening, closing) = surroundings(title, summary, conflict_warnings(sections), panels, placed)
  "{opening}{diagram.draw(sections, placed)}{closing}"
}

// What comes before the graph in the file, and what comes after it.
fn surroundings(
  title: Str,
  summary: Str,
  warnings: [Text],
  panels: [Panel],
  placed: Layout,
) -> (Html, Html) {
  width = 2 * margin + max(max(placed.width, legend_width), heading_width(title, warnings))
  backbone_y = 124 + warnings.size * warning_height + caption_room - placed.top
  seabed_y = backbone_y + placed.bottom + caption_room + 16
  link_labels = placed.link_labels.map(label => symbols.link_label(label.spot, label.words))
  has_labels = not link_labels.is_empty()
  height = seabed_y + legend_height + if has_labels { legend_row_height } else { 0 }
  shift = "translate({(width - placed.width) / 2} {backbone_y})"
  opening: Html = """
    <svg xmlns='http://www.w3.org/2000/svg' width='{width}' height='{height}' viewBox='0 0 {width} {height}'>
    <title>{title}</title>
    {style}<rect class='sky' width='{width}' height='{height}'/>
    {scenery(width, backbone_y, seabed_y)}{heading(title, summary, warnings)}<g transform='{shift}'>
    {fold_frames(panels, placed)}{link_labels}
    """
  (opening, "</g>\n<g class='legend'>\n{legend(seabed_y, has_labels)}</g>\n</svg>\n")
}

fn conflict_warnings(sections: [Section]) -> List<Text> {
  var warnings = List<Text>()
  for section in sections {
    for at, junction in section.shape {
      conflict = junction.conflict else continue
      name = section.names[at].junction
      warnings.push("Conflict at {report.name_conflict(conflict, junction.shares, name)}")
    }
  }

  warnings
}

fn heading_width(title: Str, warnings: [Text]) -> Int {
  var width = labels.width(title, title_font_size)
  for warning in warnings { width = max(width, labels.width(warning, warning_font_size)) }

  width
}

fn heading(title: Str, summary: Str, warnings: [Text]) -> List<Html> {
  var lines: List<Html> = [
    symbols.text(Spot { x: margin, y: 48 }, "title", title),
    symbols.text(Spot { x: margin, y: 73 }, "summary", summary),
  ]
  for at, warning in warnings {
    lines.push(symbols.text(Spot { x: margin, y: 97 + at * warning_height }, "warning", warning))
  }

  lines
}

// The water, and the deck that the backbone lies along.
fn scenery(width: Int, backbone_y: Int, seabed_y: Int) -> Html {
  wave = " q{wavelength / 4},-6 {wavelength / 2},0 t{wavelength / 2},0"
  outline = "M0,{backbone_y + 26}{wave.repeat(width.ceil_div(wavelength))} V{seabed_y} H0 z"
  """
    <path class='water' d='{outline}'/>
    <rect class='deck' y='{backbone_y - 12}' width='{width}' height='24'/>

    """
}

fn fold_frames(panels: [Panel], placed: Layout) -> List<Html> {
  top = placed.top - caption_room
  height = placed.bottom + caption_room - top
  var frames = List<Html>()
  for at, panel in panels {
    if panel.run.copies() == 1 { continue }
    (left, right) = placed.panel_spans[at]
    frames.push(
      "<rect class='fold' x='{left - 4}' y='{top}' width='{right - left + 8}' height='{height}' rx='14'/>\n"
    )
    frames.push(
      symbols.text(
        Spot { x: (left + right) / 2, y: top - 9 },
        "copies",
        labels.copies(panel.run.copies()),
      )
    )
  }

  frames
}

fn legend(top: Int, has_labels: Bool) -> List<Html> {
  cells = List.filled_by(6, at => Spot {
    x: margin + 15 + at / 2 * 170,
    y: top + 32 + at % 2 * legend_row_height,
  })

  tail = Spot { ..cells[4], x: cells[4].x - 24 }
  head = Spot { ..cells[4], x: cells[4].x + 14 }
  var parts: List<Html> = [
    symbols.junction(cells[0], rim.min_radius, :speed, false),
    symbols.junction(cells[1], rim.min_radius, :force, false),
    symbols.component(cells[2], :inertia, :independent),
    symbols.component(cells[3], :inertia, :dependent),
    symbols.link([tail, head], :speed),
  ]
  for at, meaning in legend_meanings {
    parts.push(symbols.text(Spot { x: cells[at].x + 24, y: cells[at].y + 4 }, "meaning", meaning))
  }

  if has_labels {
    sample = Spot { ..cells[1], y: cells[1].y + legend_row_height + 4 }
    parts.push(symbols.link_label(sample, "× N"))
    parts.push(symbols.text(Spot { ..sample, x: sample.x + 24 }, "meaning", label_meaning))
  }

  parts
}

const label_meaning =
  "on a link: it stands for N links to the same sea, one from each copy in the frame"

const legend_meanings: List<Text> = [
  "shares one speed",
  "shares one force",
  "independent store",
  "dependent store",
  "the barred end sets the speed, and the other end sets the force",
  "I mass · C spring · R damper · Se wave · Sf motion or strut",
]
