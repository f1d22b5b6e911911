// Finds room on the chart for each grip and label, so that none hides another. Each takes the free
// place that's nearest its usual one. It's all in pixels, from the plot's top left corner.
import math { tau }
import ../rules/journey { Journey }
import ../rules/study { Study }
import ./frame { Frame, Spot }
import ./grips { Grip, all_grips }
import ./shapes

pub data Plot { width: F64, height: F64 }
pub data Offset { x: F64 = 0.0, y: F64 = 0.0 }

// A rectangle, by its middle.
pub data Patch { x: F64, y: F64, width: F64, height: F64 }

// A grip's button stands `offset` from its point, and its label `label` from the button.
pub data Place { grip: Grip, offset: Offset, label: Offset? = none }

// `caption` is how far the outline's caption stands from the middle of its bottom edge.
pub data Placing { places: List<Place>, caption: Offset }

pub const caption_width = 88.0
const label_height = 16.0
const point_size = 12.0

// Things stay this far apart, which leaves room for their rims.
const gap = 4.0

// A held grip stays where it was under the pointer, and the others make way for it.
pub fn place_all(
  study: Study,
  journey: Journey,
  frame: Frame,
  plot: Plot,
  held: Place?,
) -> Placing {
  var board = Board { plot, taken: fixed_patches(study, journey, frame, plot) }
  foot = plot.pixel(frame.spot(Grip.edge(:driest).air(study, journey)))
  var places = List<Place>()
  var caption: Offset? = none
  for grip in all_grips(study).sorted_by(grip => turn(grip, journey, held?.grip)) {
    if caption is none and turn(grip, journey, held?.grip) > edges_turn {
      caption = board.add_caption(foot)
    }

    point = plot.pixel(frame.spot(grip.air(study, journey)))
    offsets = if held is some(place) and place.grip == grip {
      [place.offset]
    } else {
      choices_for(grip)
    }

    places.push(board.add_grip(grip, point, offsets, grip.is_idle(journey)))
  }

  Placing { places, caption: caption else board.add_caption(foot) }
}

pub fn Placing.of(self, grip: Grip) -> Place? { @places.first_where(place => place.grip == grip) }

const edges_turn = 2

// Those with the least freedom to move are placed first.
fn turn(grip: Grip, journey: Journey, held: Grip?) -> Int {
  match grip {
    _ if held == grip => 0
    :outside => 1
    :edge(_) => edges_turn
    _ if not grip.is_idle(journey) => 3
    else => 4
  }
}

pub fn Plot.pixel(self, spot: Spot) -> Offset {
  Offset { x: spot.x * @width / 100.0, y: spot.y * @height / 100.0 }
}

pub fn Offset.plus(self, other: Offset) -> Offset { Offset { x: @x + other.x, y: @y + other.y } }

pub fn Offset.patch(self, width: F64, height: F64) -> Patch {
  Patch { x: @x, y: @y, width, height }
}

// The legs' points, the names of the humidity curves, and the guide in the corner.
fn fixed_patches(study: Study, journey: Journey, frame: Frame, plot: Plot) -> List<Patch> {
  points = all_grips(study)
    .filter(grip => grip is :returned | :stage(_) and not grip.is_idle(journey))
    .map(grip => plot.pixel(frame.spot(grip.air(study, journey))).patch(point_size, point_size))
  curves = shapes.humidities.map(humidity => {
    plot.pixel(shapes.humidity_label(frame, humidity)).patch(30.0, label_height)
  })

  saturated = plot.pixel(shapes.humidity_label(frame, 100)).plus(Offset { x: -37.0 })
  guide = Offset { x: 0.16 * plot.width, y: 40.0 }
  always = points + [saturated.patch(58.0, label_height)]

  // A phone has its guide above the plot, and only names the saturation curve.
  if plot.width < 460.0 { always } else { always + curves + [guide.patch(0.34 * plot.width, 84.0)] }
}

// An idle stage's point is the one before it, so each stands off in a direction of its own.
table usual_offset(grip: Grip) -> Offset {
  :returned          => Offset { y: 70.0 }
  :stage(:pretreat)  => Offset { y: -36.0 }
  :stage(:mix)       => Offset { x: -24.0, y: 24.0 }
  :stage(:evaporate) => Offset { x: 24.0, y: -24.0 }
  :stage(:chill)     => Offset { x: -24.0, y: -24.0 }
  :stage(:reheat)    => Offset { x: 24.0, y: 24.0 }
  _                  => Offset {}
}

// Outside air's grip is on its point, and an edge's only slides along that edge's line.
fn choices_for(grip: Grip) -> List<Offset> {
  match grip {
    :outside => [Offset {}]
    :edge(:coolest | :warmest) => along(0.0, 1.0)
    :edge(:driest | :dampest) => along(1.0, 0.0)
    :edge(:humidity) => along(0.88, -0.47)
    else => around(usual_offset(grip))
  }
}

fn along(x: F64, y: F64) -> List<Offset> {
  List.filled_by(25, at => {
    distance = 8.0 * F64((at + 1) / 2) * if at % 2 == 0 { -1.0 } else { 1.0 }
    Offset { x: x * distance, y: y * distance }
  })
}

// Five rings of twelve places. A long stalk counts against a place, as well as being far from
// `usual`.
fn around(usual: Offset) -> List<Offset> {
  rings = List.filled_by(60, at => {
    (radius, angle) = (36.0 + 24.0 * F64(at / 12), tau * F64(at % 12) / 12.0)
    Offset { x: (radius * angle.cos()).round(), y: (radius * angle.sin()).round() }
  })

  [usual] + rings.sorted_by(offset => {
    (
      (offset.x - usual.x).hypot(offset.y - usual.y) + 2.0 * offset.x.hypot(offset.y)
    ).to_int_clamped()
  })
}

// These agree with the sizes in handles.css.
pub fn button_patch(grip: Grip, middle: Offset, is_idle: Bool) -> Patch {
  match grip {
    :outside => middle.patch(30.0, 30.0)
    :edge(:coolest | :warmest) => middle.patch(9.0, 22.0)
    :edge(:driest | :dampest) => middle.patch(22.0, 9.0)
    :edge(:humidity) => middle.patch(24.0, 19.0)
    _ if is_idle => middle.patch(22.0, 22.0)
    else => middle.patch(26.0, 26.0)
  }
}

// Each label is drawn at just this width, which has room for its name.
pub table label_width(grip: Grip) -> F64 {
  :stage(:mix)                  => 32.0
  :stage(:chill)                => 38.0
  :returned or :stage(:reheat)  => 52.0
  :outside or :stage(:pretreat) => 60.0
  _                             => 70.0
}

// A label goes on the side of its button that's away from the stalk, if it can.
fn label_choices(grip: Grip, button: Patch, offset: Offset) -> List<Offset> {
  across = (button.width + label_width(grip)) / 2.0 + 3.0
  away = ((button.height + label_height) / 2.0 + 3.0) * if offset.y < 0.0 { -1.0 } else { 1.0 }
  if grip != :outside {
    return [Offset { y: away }, Offset { x: if offset.x < 0.0 { -across } else { across } }]
  }

  sides: List<Offset> = [
    Offset { x: across },
    Offset { y: away },
    Offset { y: -away },
    Offset { x: -across },
  ]
  sides + around(Offset { x: across, y: away })
    .filter(far => far.x.abs() >= across or far.y.abs() >= away)
}

type Board { plot: Plot, taken: List<Patch> }

fn Board.add_grip(edit self, grip: Grip, point: Offset, offsets: [Offset], is_idle: Bool) -> Place {
  var best = Place { grip, offset: Offset {} }, least = F64.infinity()
  for offset in offsets {
    button = button_patch(grip, point.plus(offset), is_idle)
    var place = Place { grip, offset }, clash = @clash(button)
    if clash >= least { continue }
    if not is_idle and grip is not :edge(_) {
      (label, label_clash) =
        @clearest(point.plus(offset), label_choices(grip, button, offset), label_width(grip))
      place.label = label
      clash += label_clash
    }

    if clash < least { (best, least) = (place, clash) }
    if least == 0.0 { break }
  }

  middle = point.plus(best.offset)
  @taken.push(button_patch(grip, middle, is_idle))
  if best.label is some(label) {
    @taken.push(middle.plus(label).patch(label_width(grip), label_height))
  }

  best
}

fn Board.add_caption(edit self, foot: Offset) -> Offset {
  (offset, _) = @clearest(
    foot,
    [Offset { y: -18.0 }, Offset { y: 18.0 }] + around(Offset { y: -36.0 }),
    caption_width,
  )
  @taken.push(foot.plus(offset).patch(caption_width, label_height))
  offset
}

// The first place for a label that's free, or else the one with the least clash, and that clash.
fn Board.clearest(self, from: Offset, offsets: [Offset], width: F64) -> (Offset, F64) {
  var best = Offset {}, least = F64.infinity()
  for offset in offsets {
    clash = @clash(from.plus(offset).patch(width, label_height))
    if clash < least { (best, least) = (offset, clash) }
    if least == 0.0 { break }
  }

  (best, least)
}

// How much of a patch would cover something, or stick out over the scales.
fn Board.clash(self, patch: Patch) -> F64 {
  past_a_side = (patch.x - @plot.width / 2.0).abs() + (patch.width - @plot.width) / 2.0 - gap
  past_an_end = (patch.y - @plot.height / 2.0).abs() + (patch.height - @plot.height) / 2.0 - gap
  @taken.sum(other => patch.overlap(other, gap)) + max(past_a_side, 0.0) + max(past_an_end, 0.0)
}

// The area that two patches share, if they have to stay `apart`.
pub fn Patch.overlap(self, other: Patch, apart: F64) -> F64 {
  across = (@width + other.width) / 2.0 + apart - (@x - other.x).abs()
  down = (@height + other.height) / 2.0 + apart - (@y - other.y).abs()
  max(across, 0.0) * max(down, 0.0)
}
