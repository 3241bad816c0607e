// Puts the whole picture together.
import browser
import ../scene { Scene, ease }
import ./abacus
import ./hoops
import ./layout { Layout }
import ./performer
import ./ribbons
import ./spectacle

pub fn draw(pen: CanvasRenderingContext2D, layout: Layout, scene: Scene) {
  pen.clear_rect(0, layout.top, layout.width, layout.height())
  pen.line_cap = :round
  pen.line_join = :round
  spectacle.draw_lights(pen, layout, scene)
  ribbons.draw(pen, layout, scene)

  pen.save()
  pen.translate(layout.performer_x, 0)
  hoops.draw(pen, scene, :far)
  performer.draw(pen, scene.hips)
  hoops.draw(pen, scene, :near)
  pen.restore()

  // The chart makes way for the finale.
  pen.global_alpha = 1.0 - ease(scene.finale_seconds / 0.6)
  abacus.draw(pen, layout, scene)
  pen.global_alpha = 1
  spectacle.draw_confetti(pen, layout, scene.finale_seconds)
}
