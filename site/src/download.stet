// Saves the poster as a file, by copying the picture that's on the page.
import browser
import widgets/toasts
import ./pen
import ./replay
import ./scene
import ./selection
import ./studio

pub type Format = png | svg

const png_pixels_per_unit = 3

pub action save(format: Format) {
  queue if running

  // The file should have the whole poster, without the printer that rides on unfinished tape.
  pen.abandon()
  selection.drop_drag()
  replay.finish()
  await next_draw()

  file = match format {
    :svg => svg_file()
    :png => await png_file() catch _ {
      toasts.show("This browser couldn't make a PNG. Try the SVG instead.", kind: :error)
      return
    }
  }

  Files.download(file)
  waiting = scene.printout.queue.size
  if waiting > 0 {
    toasts.show(
      "Saved without the {waiting.with_noun("word", "words")} in the queue.",
      kind: :warning,
    )
  }
}

fn svg_file() -> File {
  picture = document.element("svg#poster")
  File([XMLSerializer().serialize_to_string(picture)], "order-ticket.svg", type: "image/svg+xml")
}

fn png_file() -> File {
  shape = studio.poster.shape
  canvas = OffscreenCanvas(shape.width * png_pixels_per_unit, shape.height * png_pixels_per_unit)
  image = document.create_element("img")

  // An SVG could hold a script, which is why this call is an opt-out. This one is the page's own
  // markup, with the maker's words escaped, and it's only loaded as an image.
  address = URL.any_create_object_url(svg_file())
  image.src = address
  await image.decode()
  brush = canvas.get_context("2d") else panic("a new canvas has a 2D context")
  brush.draw_image(image, 0, 0, canvas.width, canvas.height)
  URL.revoke_object_url(address)
  File([await canvas.convert_to_blob()], "order-ticket.png", type: "image/png")
}
