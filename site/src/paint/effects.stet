// Flourishes that run in real time, and have no bearing on the game.
import browser
import math { tau }
import ../hues { color_of }
import ../news { News }
import ../plane { Vector, height, width }
import ./birds
import ./brush { Pen, rgb }

const burst_seconds = 1.3

// Its progress goes from 0 to 1.
type Burst { news: News, progress: F64 = 0.0 }

pub type Effects { bursts: List<Burst> = [], hush: F64 = 0.0 }

pub fn Effects.new() -> Effects { Effects {} }

pub fn Effects.add_burst(edit self, news: News) { @bursts.push(Burst { news }) }

// The garden dims gently, so that quick taps don't make the whole picture flicker.
pub fn Effects.advance(edit self, seconds: F64, is_flaring: Bool) {
  @hush = (@hush + seconds * if is_flaring { 5.0 } else { -1.5 }).clamp(0.0, 1.0)
  for edit burst in @bursts { burst.progress += seconds / burst_seconds }
  @bursts.retain(burst => burst.progress < 1.0)
}

pub fn Effects.paint_hush(self, pen: Pen) {
  pen.fill_style = rgb(0x12063a).css(opacity: 0.35 * @hush)
  pen.fill_rect(0, 0, width, height)
}

pub fn Effects.paint_bursts(self, pen: Pen) {
  for burst in @bursts {
    eye = burst.news.watcher.perch.vector()
    spread = 1.0 - (1.0 - burst.progress).powi(3)
    above = eye - Vector(0.0, 42.0 + 36.0 * spread)
    pen.global_alpha = 1.0 - burst.progress.powi(3)
    if burst.news.is_win() {
      hearts(pen, eye, spread, rgb(color_of(burst.news.hue)).css())
      brush.label(pen, "+{burst.news.points}", above, 32, "white")
    } else {
      for radius in [50.0, 80.0, 110.0] {
        brush.arc(pen, eye, radius * spread, 0.0, tau, 200.0 / radius, "#ff5348")
      }

      brush.label(pen, "{burst.news.points}", above, 32, "#ffb3ab")
    }
  }

  pen.global_alpha = 1
}

fn hearts(pen: Pen, eye: Vector, spread: F64, color: Str) {
  for i in 0..18 {
    distance = 24.0 + spread * F64(50 + 22 * (i % 4))
    center = eye + Vector.polar(tau * F64(i) / 18.0, distance)
    birds.heart(pen, center, F64(10 - i % 4 * 2), if i % 3 == 0 { "white" } else { color })
  }
}
