// Vector helpers for directions and triangles.

import vectors { Vec3, vec3 }

// In F64, products of a few F32s can neither overflow nor vanish.
pub inline fn widen(v: [F32; 3]) -> Vec3<F64> { vec3(F64(v[0]), F64(v[1]), F64(v[2])) }

// Returns the taxicab length, which is never less than the straight one.
pub inline fn taxicab(v: Vec3<F64>) -> F64 { v.x.abs() + v.y.abs() + v.z.abs() }
