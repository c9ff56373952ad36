// Draws the letter as it comes out with each kind of fault.
import random { Rng }
import ../rules/look { Look }
import ./letter { Nib, sweep }
import ./shapes { Point, circle, heading, line, point }

// The style sheet gives each its color. `bare` is paper that the ink has missed.
pub type Paint = ink | wash | tideline | halo | fiber | bare | crust | gloss

pub data Layer { paint: Paint, path: Text }

// A seed stands for one writing of the letter, and no two are quite alike.
pub fn layers(look: Look, seed: Int) -> List<Layer> {
  var rng = random.new(seed)
  var drawn = List<Layer>()
  for track in [letter.bowl(), letter.dot()] {
    drawn.append(match look {
      :clean => [solid(track, :ink)]
      :ragged => ragged(track, edit rng)
      :split => split(track, edit rng)
      :dry => dry(track, edit rng)
      :clotted => clotted(track, edit rng)
      :feathered => feathered(track, edit rng)
      :beaded => beaded(track, edit rng)
      :flooded => flooded(track, edit rng)
      :pale => [solid(track, :tideline), solid(track, :wash)]
    })
  }

  drawn
}

fn layer(paint: Paint, take path: Text) -> Layer { Layer { paint, path } }

fn between(edit rng: Rng, low: F64, high: F64) -> F64 { low + (high - low) * rng.float() }

fn any_heading(edit rng: Rng) -> Point { heading(between(edit rng, 0.0, 360.0).to_radians()) }

fn any_side(edit rng: Rng) -> F64 {
  if rng.chance(0.5) { 1.0 } else { -1.0 }
}

fn solid(track: [Nib], paint: Paint) -> Layer { layer(paint, sweep(track, _ => (-1.0, 1.0))) }

fn ragged(track: [Nib], edit rng: Rng) -> List<Layer> {
  var path = sweep(track, _ => (-between(edit rng, 0.62, 1.2), between(edit rng, 0.62, 1.2)))
  for nib in track {
    if rng.chance(0.8) { continue }
    speck = nib.at(any_side(edit rng) * between(edit rng, 1.2, 1.6))
    path.add(circle(speck, between(edit rng, 0.2, 0.6)))
  }

  [layer(:ink, path)]
}

fn split(track: [Nib], edit rng: Rng) -> List<Layer> {
  slit = between(edit rng, -0.15, 0.15)
  gap = sweep(track, _ => (slit - between(edit rng, 0.08, 0.12), slit + 0.1))
  [solid(track, :ink), layer(:bare, gap)]
}

// Streaks open up more often as the pen runs out.
fn dry(track: [Nib], edit rng: Rng) -> List<Layer> {
  var streaks = ""
  for start in 0..track.size - 4 {
    if not rng.chance(0.12 + 1.3 * F64(start) / F64(track.size)) { continue }
    run = track[start..min(track.size, start + rng.between(5, 16))]
    lane = between(edit rng, -1.05, 1.05)
    width = between(edit rng, 0.04, 0.13)
    streaks.add(sweep(run, i => {
      swell = width * (180.0 * F64(i) / F64(run.size - 1)).to_radians().sin()
      (lane - swell, lane + swell)
    }))
  }

  [solid(track, :ink), layer(:bare, streaks)]
}

fn clotted(track: [Nib], edit rng: Rng) -> List<Layer> {
  var lumps = "", ridges = "", shine = ""
  for nib in track {
    if rng.chance(0.45) { continue }
    center = nib.at(between(edit rng, -1.0, 1.0))
    radius = between(edit rng, 2.0, 4.8)
    lumps.add(circle(center, radius))
    ridges.add(circle(center, radius * 0.75))
    shine.add(circle(center.plus(point(-0.3, -0.3), times: radius), radius * 0.22))
  }

  [solid(track, :ink), layer(:ink, lumps), layer(:crust, ridges), layer(:gloss, shine)]
}

fn feathered(track: [Nib], edit rng: Rng) -> List<Layer> {
  var hairs = ""
  for nib in track {
    for _ in 0..6 {
      root = nib.at(any_side(edit rng) * between(edit rng, 0.7, 1.0))
      way = any_heading(edit rng)
      bend = root.plus(way, times: between(edit rng, 2.5, 7.0))
      tip = bend.plus(way, times: 3.0).plus(any_heading(edit rng), times: 2.0)
      hairs.add(line([root, bend, tip]))
    }
  }

  [solid(track, :halo), layer(:fiber, hairs), solid(track, :ink)]
}

fn beaded(track: [Nib], edit rng: Rng) -> List<Layer> {
  var beads = List<(Point, F64)>()
  for nib in track {
    for _ in 0..4 {
      center = nib.at(between(edit rng, -0.85, 0.85))
      radius = between(edit rng, 1.0, 4.6)
      is_apart = beads.all(((other, size)) => {
        (other.x - center.x).hypot(other.y - center.y) > radius + size + 1.6
      })

      if is_apart { beads.push((center, radius)) }
    }
  }

  drops = beads.map(((center, radius)) => circle(center, radius))
  [layer(:halo, sweep(track, _ => (-0.2, 0.2))), layer(:ink, drops.join(""))]
}

// The ink pools where the pen lands, and again where it slows.
fn flooded(track: [Nib], edit rng: Rng) -> List<Layer> {
  var pools = "", shine = ""
  for at in [3, rng.between(55, 70)] {
    nib = track.get(at) else continue
    for _ in 0..5 {
      center = nib.center.plus(any_heading(edit rng), times: between(edit rng, 2.0, 7.0))
      pools.add(circle(center, between(edit rng, 12.0, 16.0)))
    }

    pools.add(circle(nib.center.plus(any_heading(edit rng), times: 26.0), 1.8))
    shine.add(circle(nib.center.plus(point(-5.0, -6.0)), 2.2))
  }

  [solid(track, :ink), layer(:ink, pools), layer(:gloss, shine)]
}
