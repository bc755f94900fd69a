// Finds the lowest-power mix for a color, while the lamp's temperature is held still.
//
// This is a linear program in five duties. The color fixes two of them, so the mixes that are
// allowed form a solid in three dimensions, and it's quick to try all its corners.
import ./color { Color }
import ./lamp { Duties, Lamp, Output, channel_count, per_channel }
import ./polyhedron { Face, Vector, dot }

// Two amounts that differ by less than this share differ only by floating-point rounding.
pub const noise = 1e-9

// The mixes that have one color. Channel i's duty is `dot(axes[i], point)`.
type Space { axes: [Vector; channel_count] }

// How hard a channel pulls a mix away from the wanted color. A mix's pulls have to cancel.
type Pull { u: F64, v: F64 }

fn pull(channel: Output, color: Color) -> Pull {
  light = channel.light
  Pull { u: 4.0 * light.x - color.u * light.weight(), v: 9.0 * light.y - color.v * light.weight() }
}

fn Pull.cross(self, other: Pull) -> F64 { @u * other.v - @v * other.u }

// Any three channels can be set freely if the other two cancel their pulls. The pair that spans the
// largest area does that with the least loss of precision. Returns none if all pull along one line.
fn space_of(channels: [Output; channel_count], color: Color) -> Space? {
  pulls = per_channel(i => pull(channels[i], color))
  var first = 0, second = 0, area = 0.0
  for i in 0..channel_count {
    for j in 0..i {
      spanned = pulls[i].cross(pulls[j])
      if spanned.abs() > area.abs() { (first, second, area) = (i, j, spanned) }
    }
  }

  if area == 0.0 { return none }

  var axes = [[0.0; 3]; channel_count], axis = 0
  for free in 0..channel_count {
    if free == first or free == second { continue }
    axes[free][axis] = 1.0
    axes[first][axis] = pulls[second].cross(pulls[free]) / area
    axes[second][axis] = pulls[free].cross(pulls[first]) / area
    axis += 1
  }

  Space { axes }
}

// Returns the vector whose dot product with a point is the mix's total of these amounts.
fn Space.total(self, amounts: [F64; channel_count]) -> Vector {
  var total = [0.0; 3]
  for i, amount in amounts {
    for axis in 0..3 { total[axis] += amount * @axes[i][axis] }
  }

  total
}

fn Space.heat_face(self, channels: [Output; channel_count], limit: F64) -> Face {
  Face { normal: @total(per_channel(i => channels[i].heat)), limit }
}

// A channel that's off or at full drive is made exactly so, or rounding might light it.
fn Space.duties(self, point: Vector) -> Duties {
  var duties = per_channel(i => dot(@axes[i], point))
  total = duties.sum()
  for edit duty in duties {
    if duty <= noise * total { duty = 0.0 }
    if duty >= 1.0 - noise { duty = 1.0 }
  }

  duties
}

// Of the mixes of this color that come closest to `lumens` from below, returns the one that draws
// the least power. If `heat` is given, it has to make just that many watts of heat, and if
// `max_heat` is, no more than that. Returns none if nothing fits but darkness.
pub fn lowest_power(
  lamp: Lamp,
  celsius: F64,
  color: Color,
  lumens: F64,
  heat: F64? = none,
  max_heat: F64? = none,
) -> Duties? {
  channels = lamp.channels_at(celsius)
  space = try space_of(channels, color)
  light = space.total(per_channel(i => channels[i].light.lumens()))
  power = space.total(per_channel(i => channels[i].watts))

  var faces: List<Face> = [Face { normal: light, limit: lumens }]
  for axis in space.axes {
    faces.push(Face { normal: axis, limit: 1.0 })
    faces.push(Face { normal: [-axis[0], -axis[1], -axis[2]], limit: 0.0 })
  }

  if max_heat is some(limit) { faces.push(space.heat_face(channels, limit)) }

  corners = if heat is some(limit) {
    polyhedron.corners_on(space.heat_face(channels, limit), faces)
  } else {
    polyhedron.corners(faces)
  }

  most_light = try corners.map(corner => dot(light, corner)).max()
  if not (most_light > 0.0) { return none }
  brightest = corners.filter(corner => dot(light, corner) >= most_light * (1.0 - noise))
  space.duties(try brightest.min_by(corner => dot(power, corner)))
}

// Changes all the duties but those of the two `held` channels, so that the mix has this color and
// brightness. Returns none if that takes one of them out of its range.
pub fn balanced(
  lamp: Lamp,
  celsius: F64,
  color: Color,
  lumens: F64,
  duties: Duties,
  held: [Int; 2],
) -> Duties? {
  channels = lamp.channels_at(celsius)
  var u = Face { normal: [0.0; 3], limit: 0.0 }, v = copy u, light = Face { ..u, limit: lumens }
  var free = List<Int>()
  for i, channel in channels {
    own = pull(channel, color)
    if held.has(i) {
      u.limit -= duties[i] * own.u
      v.limit -= duties[i] * own.v
      light.limit -= duties[i] * channel.light.lumens()
    } else {
      u.normal[free.size] = own.u
      v.normal[free.size] = own.v
      light.normal[free.size] = channel.light.lumens()
      free.push(i)
    }
  }

  var changed = duties
  for axis, duty in try polyhedron.meeting_point(u, v, light) {
    if not (0.0 <= duty <= 1.0) { return none }
    changed[free[axis]] = duty
  }

  changed
}
