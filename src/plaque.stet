// Lays the title in the sky, and the captions on a plaque below the lake.
import ./captions { Caption }
import ./color { Color, ivory, rgb }
import ./layout { panel_top }
import ./lettering { Style, write }
import ./mason { Mason }
import ./shape { Shape, point }

const pale_blue = rgb(0xa8c8ec)

pub fn lay_heading(edit mason: Mason, title: Str, subtitle: Str) {
  middle = layout.width / 2
  write(edit mason, title, point(middle, layout.title_middle), Style {
    height: 72,
    max_width: 2080,
    color: ivory,
  })

  write(edit mason, subtitle, point(middle, layout.subtitle_middle), Style {
    height: 22,
    max_width: 2080,
    color: pale_blue,
  })
}

pub fn lay_captions(edit mason: Mason, captions: [Caption], colors: [Color]) {
  width = (layout.right - layout.left) / F64(captions.size)
  for i, caption in captions {
    left = layout.left + width * F64(i)
    color = if caption.about?.rival is some(rival) { colors[rival].lit(1.2) } else { pale_blue }
    caption.emblem.lay(edit mason, point(left + 82, panel_top + 110), 76, color)
    for (text, ending, y, height, shade) in [
      (caption.heading, "", 48.0, 22.0, pale_blue),
      (caption.subject(), caption.ending(), 110.0, 40.0, color),
      (caption.detail, "", 172.0, 25.0, ivory),
    ] {
      style = Style { height, max_width: layout.caption_width, color: shade }
      write(edit mason, text, point(left + width / 2 + 58, panel_top + y), style, ending)
    }

    if i > 0 {
      mason.course(
        [point(left, panel_top), point(left, layout.height - layout.margin)],
        7,
        17,
        _ => ivory.lit(0.8),
      )
    }
  }

  plaque = Shape.box(layout.left, panel_top, layout.right, layout.height - layout.margin)
  mason.pave(plaque, 13, _ => rgb(0x141a42))
  mason.patch(plaque, _ => rgb(0x141a42))
}
