// Writes a mosaic as SVG: one rectangle of mortar, and one polygon for each tile.
import markup
import ./color { mortar }
import ./mason { units_per_pixel }
import ./mosaic { Mosaic, Tile }

// `width` and `height` are in the mosaic's own units, and not in pixels.
pub fn svg_of(mosaic: Mosaic, width: Int, height: Int, title: Str, description: Str) -> Text {
  polygons = mosaic.tiles.map(tile => polygon_of(tile))
  contents: Html = """
    <title>{title}</title>
    <desc>{description}</desc>
    <rect width="{width}" height="{height}" fill="{mortar.hex()}"/>
    {polygons}
    """

  "{opening_tag(width, height)}\n{contents.xml()}</svg>\n"
}

pub fn opening_tag(width: Int, height: Int) -> Text {
  size = "width=\"{width / units_per_pixel}\" height=\"{height / units_per_pixel}\""
  view = "viewBox=\"0 0 {width} {height}\""
  "<svg xmlns=\"http://www.w3.org/2000/svg\" {size} {view} role=\"img\">"
}

fn polygon_of(tile: Tile) -> Html {
  points = tile.corners.map(corner => "{corner.x},{corner.y}").join(" ")
  "<polygon points=\"{points}\" fill=\"{tile.color.hex()}\"/>\n"
}
