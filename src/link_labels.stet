// Places the label on each link to a sea that stands for one from every copy in a frame. They go in
// a strip just before the frame. All of those links cross it, and it has nothing else in it but
// other level links.
import ./labels
import ./lanes { Lanes }
import ./panels { Panel }
import ./placement { PlacedJunction, Spot }

pub const font_size = 14
const clearance = 16  // From a label to its panel.
const rise = 6        // From a lane to the foot of its label.

pub data LinkLabel { spot: Spot, words: Text }

// The width of the strip before a panel, which is 0 if it has no labels.
pub fn room(panel: Panel) -> Int {
  if not panel.has_labeled_links() { return 0 }
  labels.width(labels.copies(panel.run.copies()), font_size) + clearance
}

// The labels of a panel whose left edge is at `left`.
pub fn of(
  panel: Panel,
  left: Int,
  junctions: [List<PlacedJunction>],
  lanes: Lanes,
) -> List<LinkLabel> {
  if not panel.has_labeled_links() { return [] }
  words = labels.copies(panel.run.copies())
  x = left - clearance - labels.width(words, font_size) / 2
  var found = List<LinkLabel>()
  for offset, section in panel.sections {
    for link in section.sea_links() {
      from = junctions[panel.first + offset][link.from].seat
      y = lanes.y_between(from, junctions[link.sea][link.to].seat) else panic("it's a cable")
      found.push(LinkLabel { spot: Spot { x, y: y - rise }, words })
    }
  }

  found
}
