import ./color { gold }
import ./mosaic { Corner }

test "each tile is written with its own corners, and the words are escaped" {
  var mosaic = Mosaic.new()
  corners: List<Corner> = [Corner { x: 1, y: 2 }, Corner { x: 30, y: 4 }, Corner { x: 5, y: 60 }]
  expect mosaic.lay(Tile.of(corners, gold) else panic("it's a small triangle"))
  expect svg_of(mosaic, 200, 100, "A & B", "<script>") == """
    <svg xmlns="http://www.w3.org/2000/svg" width="20" height="10" viewBox="0 0 200 100" role="img">
    <title>A &amp; B</title>
    <desc>&lt;script&gt;</desc>
    <rect width="200" height="100" fill="#05070f"/>
    <polygon points="1,2 30,4 5,60" fill="#ffc93c"/>
    </svg>

    """
}
