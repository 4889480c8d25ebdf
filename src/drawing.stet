// Draws an audited plan as SVG, with y pointing up. Nothing here affects the verdict.
import markup
import ./audit { Audit, Plan }
import ./drawing/canvas { in_pixels, number, picture_width }
import ./drawing/caption { Caption }
import ./drawing/definitions
import ./drawing/layers
import ./drawing/marking
import ./drawing/naming
import ./drawing/palette
import ./report { Violation }

pub fn draw(plan: Plan, found: Audit, violations: [Violation]) -> Text {
  clearances = found.zones.map(zone => audit.reach_of(zone))
  view = canvas.fit(plan, clearances)

  // The markers keep off each name's first spot if they can, and then the names make way for them.
  names = naming.list_names(plan, view)
  marked = marking.place_markers(violations, names.map(name => name.first_frame()), view)
  name_labels = naming.paint_names(names, marked.markers)

  footer = Caption(plan, marked.markers, view)
  (width, height) = (number(in_pixels(picture_width)), number(footer.bottom()))
  picture: Html = """
    <svg xmlns="http://www.w3.org/2000/svg" viewBox="0 0 {width} {height}" font-family="sans-serif" font-size="15">
    <rect width="100%" height="100%" fill="{palette.paper}"/>
    <defs>
    {definitions.define_shapes(plan, clearances, view)}</defs>
    {layers.paint_layers(plan, found)}<g text-anchor="middle">
    {name_labels}{marked.paint()}</g>
    {footer.paint(report.verdict(found, violations), view)}
    </svg>

    """
  picture.xml()
}
