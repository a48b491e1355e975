// Wisps of steam, which thin out as the drink cools.
import graphics { RenderPass }
import shading { abs, noise, smoothstep, vec2, white }
import ./layout { box }
import ./liquid { foam_depth }
import ./shapes { draw_within, glow }

pub fn draw(edit pass: RenderPass, level: F32, degrees: F32, time: F32) {
  foot = -level - foam_depth
  thickness = 0.07 * smoothstep(28, 42, degrees)
  draw_within(edit pass, box(vec2(-34, foot - 60), vec2(34, foot)), at => {
    risen = foot - at.y
    sway = (noise(vec2(at.x * 0.03, risen * 0.05 - time * 0.4)) - 0.5) * (8 + risen * 0.7)
    wisp = glow(noise(vec2((at.x + sway) * 0.11, risen * 0.018 - time * 0.18)) - 0.7, 0.17)
    fade = smoothstep(0, 12, risen) * smoothstep(60, 8, risen) * smoothstep(34, 18, abs(at.x))
    white.opaque() * (wisp * fade * thickness)
  })
}
