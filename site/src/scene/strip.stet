// The strip beside the glass. Each survey adds a sliver of the drink on the right, with a line
// through each counted boundary, a star where a layer was born and a ring where two merged.
import gpu
import graphics { RenderPass, Sampler, Texture }
import shading {
  Quad, Rgba, Vec2, abs, black, rgba, smoothstep, sqrt, srgb, transparent, vec2, white,
}
import ../physics/grid { rows }
import ../simulation { Survey }
import ./layout { box, full_level, outer_half_width, strip_left, strip_right }
import ./liquid { latte_color }
import ./shapes { coverage, draw_within, glow, paint, rounded_box }

// The strip starts with room for this many surveys. It squeezes them to fit until it's at its
// capacity, and then lets the oldest slide off.
const first_room = 100
const capacity = 1200

// The paper has two texels for each millimeter of height.
const paper_height = 2 * rows

// These match the key in style.css.
const birth_color = srgb(0xffd23f)
const merger_color = srgb(0x5fd4f0)
const frame_color = srgb(0xa98a5c)

data Mark { is_birth: Bool, survey: Int, height: F32 }

// `paper` is a loop, with a column for each survey. A texel has the drink's strength, how much line
// there is, and whether there was any liquid. `on_paper` has those surveys, from the oldest on.
pub type Strip {
  paper: Texture,
  on_paper: Deque<Survey> = Deque(),
  surveys: Size = 0,
  marks: List<Mark> = [],
  boundaries: List<F32> = [],
}

pub fn Strip.new() -> Strip { Strip { paper: blank_paper() } }

fn blank_paper() -> Texture {
  sampler = Sampler { repeats: true, mipmaps: false }
  graphics.create_writable_texture(capacity, paper_height, sampler: sampler)
}

pub fn Strip.move_to_new_gpu(edit self) {
  @paper = blank_paper()
  oldest = @surveys - @on_paper.size
  for i in 0..@on_paper.size { @add_sliver(oldest + i, @on_paper[i]) }
}

pub fn Strip.record(edit self, survey: Survey) {
  @add_sliver(@surveys, survey)
  if @on_paper.size == capacity { _ = @on_paper.pop_front() }
  @on_paper.push_back(survey)
  @surveys += 1
  @boundaries = survey.boundaries
  @marks.retain(mark => @surveys - mark.survey < capacity)
  for happening in survey.happenings {
    @marks.push(Mark {
      is_birth: happening.change is :birth,
      survey: @surveys,
      height: happening.height,
    })
  }
}

fn Strip.add_sliver(self, number: Size, survey: Survey) {
  sliver = gpu.Buffer.of(List.filled_by(paper_height, y => texel_at(survey, (F32(y) + 0.5) / 2)))
  @paper.fill_part(number % capacity, 0, 1, paper_height, (_, y) => sliver.items()[y])
}

fn texel_at(survey: Survey, height: F32) -> Rgba {
  row = ((1 - height / survey.level) * F32(rows)).to_int_clamped(0, rows - 1)
  line = survey.boundaries.sum(boundary => glow(height - boundary, 0.7))
  rgba(survey.profile[row], line, if height < survey.level { 1 } else { 0 }, 1)
}

pub fn Strip.draw(self, edit pass: RenderPass) {
  right = strip_right(pass.camera)
  shown = min(@surveys, capacity)
  pitch = (right - strip_left) / F32(max(shown, first_room))
  now_x = strip_left + F32(shown) * pitch
  (oldest, count) = (F32((@surveys - shown) % capacity), F32(shown))

  draw_within(edit pass, box(vec2(strip_left - 3, -full_level - 3), vec2(right + 3, 3)), at => {
    along = max(min((at.x - strip_left) / pitch, count - 0.5), 0.5)
    up = (-at.y).clamp(0.25, full_level - 0.25) / full_level
    texel = @paper.sample(vec2((oldest + along) / F32(capacity), up))
    paper_color(at, texel, right, coverage(at.x - now_x))
  })

  @draw_pointers(edit pass, now_x)
  @draw_marks(edit pass, now_x, pitch)
}

fn paper_color(at: Vec2, texel: Rgba, right: F32, written: F32) -> Rgba {
  size = vec2(right - strip_left, full_level)
  outside = rounded_box(at - vec2(strip_left, -full_level) - size / 2, size / 2, 1)
  drink = latte_color(texel.r) * (0.8 - 0.4 * smoothstep(0, 0.4, texel.g))
  ink = drink.mix(white, smoothstep(0.55, 1, texel.g) * 0.9)
  backing = paint(
    paint(transparent, black, coverage(outside - 2) * 0.85),
    frame_color,
    glow(outside - 2, 0.25) * 0.6,
  )
  paint(backing, ink, coverage(outside) * texel.b * written)
}

// Each counted boundary has a pointer beside the glass, and one at the strip's newest edge.
fn Strip.draw_pointers(self, edit pass: RenderPass, now_x: F32) {
  tips = @boundaries.flat_map(height => [
    vec2(outer_half_width + 1, -height),
    vec2(now_x + 0.5, -height),
  ])
  pass.draw_quads(
    gpu.Buffer.of(tips),
    :alpha,
    tip => Quad.square(tip, 4),
    (pixel, tip) => {
      at = pixel.position_2d() - tip
      white.with_alpha(coverage(max(abs(at.y) - at.x * 0.4, at.x - 3)) * 0.8)
    },
  )
}

// A badge's `age` is in surveys.
data Badge { is_birth: Bool, at: Vec2, age: F32 }

fn Strip.draw_marks(self, edit pass: RenderPass, now_x: F32, pitch: F32) {
  badges = @marks.map(mark => {
    age = F32(@surveys - mark.survey)
    Badge { is_birth: mark.is_birth, at: vec2(now_x - age * pitch, -mark.height), age }
  })

  pass.draw_quads(
    gpu.Buffer.of(badges),
    :premultiplied,
    badge => Quad.square(badge.at, 7),
    (pixel, badge) => badge.color_at(pixel.position_2d()),
  )
}

// A new badge is larger for a moment, to catch the eye.
fn Badge.color_at(self, place: Vec2) -> Rgba {
  at = (place - @at) / (1 + 0.7 * smoothstep(10, 0, @age))
  backing = paint(transparent, srgb(0x1c110a), coverage(at.length() - 2.3))
  if @is_birth {
    paint(
      backing,
      birth_color,
      coverage((sqrt(abs(at.x) + 0.2) + sqrt(abs(at.y) + 0.2) - 1.95) * 1.5),
    )
  } else {
    paint(backing, merger_color, coverage(abs(at.length() - 1.3) - 0.45))
  }
}
