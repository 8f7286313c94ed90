// Makes spectra whose phase, baseline and areas are known.

import math { pi, tau }
import random
import ./phase { Phase }
import ./spectrum { Masked, Point, Region }

pub const size = 4096
pub const hertz_per_point = 0.5

// A multiplet of Lorentzian lines, 7 Hz apart. Its center and its width at half height are in
// points, and each hydrogen has an area of 1.
pub data Multiplet { center: F64, hydrogens: F64, lines: Int = 1, width: F64 = 3.0 }

pub data Sample {
  multiplets: List<Multiplet> = ethyl_acetate(),
  // The rotation that would correct the sample, in degrees.
  zero_order: F64 = 0.0,
  first_order: F64 = 0.0,
  // A singlet of one hydrogen is about 0.2 high.
  wander: F64 = 0.0,
  noise: F64 = 1e-4,
  seed: u64 = 1,
}

pub fn ethyl_acetate() -> List<Multiplet> {
  [
    Multiplet { center: 900.3, hydrogens: 2.0, lines: 4 },
    Multiplet { center: 2500.6, hydrogens: 3.0 },
    Multiplet { center: 3200.0, hydrogens: 3.0, lines: 3 },
  ]
}

pub fn Sample.points(self) -> List<Point> {
  var points = List.filled_by(size, at => {
    Point { real: @baseline(at), imag: @wander * (9.0 * F64(at) / F64(size)).cos() }
  })

  for multiplet in @multiplets { multiplet.add_to(edit points) }

  var rng = random.new(@seed)
  List.filled_by(size, at => {
    angle = @angle(at).to_radians()
    point = points[at]
    Point {
      real: point.real * angle.cos() + point.imag * angle.sin() + @noise * rng.normal(),
      imag: point.imag * angle.cos() - point.real * angle.sin() + @noise * rng.normal(),
    }
  })
}

pub fn Sample.masked(self, solvent: [Region] = []) -> Masked {
  Masked.new(@points(), solvent, hertz_per_point)
}

pub fn Sample.angle(self, at: Int) -> F64 { @zero_order + @first_order * F64(at) / F64(size) }

// The real baseline once the phase is right.
pub fn Sample.baseline(self, at: Int) -> F64 {
  position = F64(at) / F64(size)
  @wander * (0.5 - position + (1.3 * tau * position).sin())
}

fn Multiplet.add_to(self, edit points: [Point]) {
  half_width = @width / 2.0
  var area = @hydrogens / 2.0.powi(@lines - 1)
  for line in 0..@lines {
    center = @center + (F64(line) - F64(@lines - 1) / 2.0) * 7.0 / hertz_per_point
    for at in 0..points.size {
      offset = F64(at) - center
      scale = area / pi / (half_width * half_width + offset * offset)
      points[at].real += scale * half_width
      points[at].imag -= scale * offset
    }

    area *= F64(@lines - 1 - line) / F64(line + 1)
  }
}

// Returns how far a phase is from the true one at the worst multiplet, in degrees.
pub fn Sample.phase_error(self, phase: Phase) -> F64 {
  errors = @multiplets.map(multiplet => {
    position = multiplet.center / F64(size)
    error = phase.radians_at(position).to_degrees() - @zero_order - @first_order * position
    ((error + 180.0).floor_mod(360.0) - 180.0).abs()
  })

  errors.max() else panic("the sample has no peaks")
}
