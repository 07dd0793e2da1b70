// Paints a picture of the coin on a 2D canvas: its shadow, then a core of plain metal if it's
// tilted, then its edge, and then its face.
import browser
import shading { Rgb, Vec2 }
import ../workshop { Picture }
import ./edge { half_thickness }
import ./light { to_byte }
import ./pose { Lamp }

// The middle of the coin on the canvas, and how many pixels make a coin unit.
pub data CanvasPlace { x: F64, y: F64, scale: F64 }

pub fn paint_coin(pen: CanvasRenderingContext2D, picture: Picture, lamp: Lamp, place: CanvasPlace) {
  pen.save()
  pen.translate(place.x, place.y)
  pen.scale(place.scale, place.scale)
  paint_shadow(pen, picture, lamp, place)
  if picture.frame.is_tilted() { paint_core(pen, picture) }
  paint_edge(pen, picture)
  paint_face(pen, picture)
  pen.restore()
}

// A canvas blurs only a shape's shadow, so the shape itself is drawn beyond the canvas's left edge.
fn paint_shadow(pen: CanvasRenderingContext2D, picture: Picture, lamp: Lamp, place: CanvasPlace) {
  scale = place.scale
  aside = place.x / scale + 2.0
  away = -lamp.direction().xy()
  pen.save()
  pen.translate(-aside, 0)
  pen.shadow_color = "rgb(0 0 0 / 0.75)"
  pen.shadow_blur = 0.07 * scale
  pen.shadow_offset_x = (aside + 0.09 * F64(away.x)) * scale
  pen.shadow_offset_y = 0.09 * F64(away.y) * scale
  trace_polygons(pen, [picture.silhouette])
  pen.fill()
  pen.restore()
}

// Two soft borders that meet let a little through. So a tilted coin has plain metal behind the
// joins between its facets, and between those and its face.
fn paint_core(pen: CanvasRenderingContext2D, picture: Picture) {
  pen.fill_style = css_color((picture.facets.first() else return).color)
  trace_polygons(pen, [picture.silhouette])
  pen.fill()
  trace_polygons(pen, picture.facets.map(facet => facet.corners))
  pen.fill()
}

// Each facet is outlined in its own color, or hairlines would show between them.
fn paint_edge(pen: CanvasRenderingContext2D, picture: Picture) {
  pen.line_width = 0.004
  pen.line_join = :round
  for facet in picture.facets {
    color = css_color(facet.color)
    pen.fill_style = color
    pen.stroke_style = color
    trace_polygons(pen, [facet.corners])
    pen.close_path()
    pen.fill()
    pen.stroke()
  }
}

fn paint_face(pen: CanvasRenderingContext2D, picture: Picture) {
  face = OffscreenCanvas(picture.grid_size, picture.grid_size)
  face_pen = face.get_context("2d") else panic("a new canvas has a 2D context")
  face_pen.put_image_data(ImageData(Uint8ClampedArray(picture.pixels), picture.grid_size), 0, 0)
  across = picture.frame.across.to_f64()
  down = picture.frame.down.to_f64()
  middle = (picture.frame.out * half_thickness).to_f64()
  pen.transform(across.x, across.y, down.x, down.y, middle.x, middle.y)
  pen.draw_image(face, -1, -1, 2, 2)
}

fn css_color(color: Rgb) -> Text {
  "rgb({to_byte(color.r)} {to_byte(color.g)} {to_byte(color.b)})"
}

fn trace_polygons(pen: CanvasRenderingContext2D, polygons: [List<Vec2>]) {
  pen.begin_path()
  for corners in polygons {
    pen.move_to(F64(corners[0].x), F64(corners[0].y))
    for corner in corners[1..] { pen.line_to(F64(corner.x), F64(corner.y)) }
  }
}
