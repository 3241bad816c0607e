// Puts the whole picture together.
import browser
import ../scene { Scene }
import ./abacus
import ./hoops
import ./layout { Layout }
import ./performer

pub fn draw(pen: CanvasRenderingContext2D, layout: Layout, scene: Scene) {
  pen.clear_rect(0, layout.top, layout.width, layout.height())
  pen.line_cap = :round
  pen.line_join = :round
  pen.save()
  pen.translate(layout.performer_x, 0)
  hoops.draw(pen, scene, :far)
  performer.draw(pen, scene.hips)
  hoops.draw(pen, scene, :near)
  pen.restore()
  abacus.draw(pen, layout, scene)
}
