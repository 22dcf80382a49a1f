// Saves the picture as an SVG file that stands by itself.
import browser

import ../picture/frame { Frame }
import ./studio

const styles: Str = embed "../../picture.css"

pub fn download() {
  scene = document.query_selector(".scene") else panic("the scene is always drawn")
  svg = """
    <svg xmlns="http://www.w3.org/2000/svg" viewBox="{Frame.around(studio.layout).view_box()}">
    <title>Braids That Branch</title>
    <style>{styles}</style>
    {XMLSerializer().serialize_to_string(scene)}
    </svg>
    """

  Files.download(Files.from_bytes("braids-that-branch.svg", "image/svg+xml", svg))
}
