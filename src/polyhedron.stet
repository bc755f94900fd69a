// Finds the corners of a solid that's bounded by planes. A linear program's best answer is at one.

const rounding_allowance = 1e-11

pub type Vector = [F64; 3]

// Keeps the points where `dot(normal, point) <= limit`.
pub data Face { normal: Vector, limit: F64 }

pub fn dot(a: Vector, b: Vector) -> F64 { a[0] * b[0] + a[1] * b[1] + a[2] * b[2] }

fn cross(a: Vector, b: Vector) -> Vector {
  [a[1] * b[2] - a[2] * b[1], a[2] * b[0] - a[0] * b[2], a[0] * b[1] - a[1] * b[0]]
}

fn magnitude(a: Vector) -> F64 { a[0].abs() + a[1].abs() + a[2].abs() }

// The allowance is relative, so that a tiny solid is treated as exactly as a large one.
fn Face.keeps(self, point: Vector) -> Bool {
  dot(@normal, point) <= @limit + rounding_allowance * magnitude(@normal) * magnitude(point)
}

// Cramer's rule. Returns none unless the planes meet in one point.
pub fn meeting_point(a: Face, b: Face, c: Face) -> Vector? {
  (bc, ca, ab) = (cross(b.normal, c.normal), cross(c.normal, a.normal), cross(a.normal, b.normal))
  determinant = dot(a.normal, bc)
  var point = [0.0; 3]
  for i in 0..3 {
    point[i] = (a.limit * bc[i] + b.limit * ca[i] + c.limit * ab[i]) / determinant
  }

  if magnitude(point).is_finite() { point } else { none }
}

// Adds the points of the solid where `plane` meets two of the first `count` faces.
fn add_corners(edit found: List<Vector>, plane: Face, faces: [Face], count: Int) {
  for j in 0..count {
    for k in 0..j {
      point = meeting_point(plane, faces[j], faces[k]) else continue
      if faces.all(face => face.keeps(point)) { found.push(point) }
    }
  }
}

// A corner where more than three faces meet is listed more than once.
pub fn corners(faces: [Face]) -> List<Vector> {
  var found = List<Vector>()
  for i, face in faces { add_corners(edit found, face, faces, i) }
  found
}

// The corners of the slice that a plane cuts through the solid.
pub fn corners_on(plane: Face, faces: [Face]) -> List<Vector> {
  var found = List<Vector>()
  add_corners(edit found, plane, faces, faces.size)
  found
}

test "a cube of any size loses the corner that a plane cuts off" {
  side = each(1e-30, 1.0, 1e30)
  var faces: List<Face> = [Face { normal: [1.0; 3], limit: 2.5 * side }]
  for axis in 0..3 {
    var normal = [0.0; 3]
    normal[axis] = 1.0
    faces.push(Face { normal, limit: side })
    normal[axis] = -1.0
    faces.push(Face { normal, limit: 0.0 })
  }

  expect corners(faces).size == 10
  expect corners(faces).count(corner => magnitude(corner) > 2.4 * side) == 3
  expect corners_on(Face { normal: [1.0; 3], limit: 1.5 * side }, faces).size == 6
  expect corners_on(Face { normal: [1.0; 3], limit: 2.6 * side }, faces).is_empty()
}
