// Finds a tolerance region for a drilled hole from parts that are known to be good, and then checks
// new parts against it.

import ellipsoid

// Where the hole was in each good part, in millimeters. The drill drifts along a slanted rail.
const good_parts: List<List<F64>> = [
  [19.62, 9.79],
  [19.71, 9.88],
  [19.85, 9.87],
  [19.93, 10.01],
  [20.02, 9.95],
  [20.08, 10.06],
  [20.17, 10.04],
  [20.26, 10.17],
  [20.39, 10.19],
]

const new_parts: List<List<F64>> = [[20.3, 10.15], [19.95, 10.15]]

fn main() -> u8 {
  :tight(fit) = ellipsoid.enclose(good_parts, 0.001) else {
    Log.line("no region came within 0.1% of the smallest")
    return 1
  }

  region = fit.ellipsoid
  Console.print("center: {rounded(region.center)}")
  for axis in region.axes {
    Console.print("radius: {axis.radius.to_fixed(3)} mm along {rounded(axis.direction)}")
  }

  Console.print("area: {region.volume().to_fixed(4)} mm², within 0.1% of the smallest")
  Console.print("shaped by parts: {fit.support.map(each => each.index)}")
  (left, right) = region.extent([1.0, 0.0])
  Console.print("x: from {left.to_fixed(3)} to {right.to_fixed(3)}")

  for hole in new_parts {
    if region.contains(hole) {
      Console.print("{rounded(hole)} passes")
    } else {
      Console.print(
        "{rounded(hole)} fails, and is nearest to {rounded(region.nearest_point(hole))}"
      )
    }
  }

  // The left-handed part is the mirror image, in the line x = 30.
  mirrored = region.transform([[-1.0, 0.0], [0.0, 1.0]], [60.0, 0.0])
  Console.print("mirrored center: {rounded(mirrored.center)}")
  0
}

fn rounded(point: [F64]) -> Text { "({point.map(x => x.to_fixed(3)).join(", ")})" }
