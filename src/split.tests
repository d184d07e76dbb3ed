import random { Rng }
import ./axis { reach }
import /tests/helpers/samples

fn best(parts: [Part], offset: [F64]) -> Split {
  search(parts, offset, _ => false) else panic("the offset is zero")
}

fn circle(radius: F64) -> Part { [[radius, 0.0], [0.0, radius]] }

test "two circles share an offset in proportion to their radii, at any scale" {
  scale = each(1e-305, 1.0, 1e305)
  split = best([circle(scale), circle(4.0 * scale)], [6.0 * scale, 8.0 * scale])
  expect split.lower().is_near(2.0, 1e-14) and split.upper().is_near(2.0, 1e-14)
  expect length(vector.difference(split.shares(), [1.2, 1.6, 1.2, 1.6])) < 1e-14
  expect split.direction() is some(found) and length(vector.difference(found, [0.6, 0.8])) < 1e-14
}

test "two segments make a box, whose gauge is that of the side that's crossed" {
  split = best([[[1.0, 0.0]], [[0.0, 1e-90]]], [0.5, -3e-90])
  expect split.upper().is_near(3.0, 1e-14) and split.shares()[0].is_near(0.5, 1e-14)
}

expect search([circle(1.0)], [0.0, 0.0], _ => false) is none

// Returns parts that may be tiny, thin or flat. Whole numbers make many of them parallel or tied.
fn any_parts(edit rng: Rng, dimension: Size) -> List<Part> {
  is_whole = rng.chance(0.5)
  parts = List.filled_by(rng.between(1, 5), _ => {
    size = (10.0).powi(-rng.below(2) * rng.below(16))
    List.filled_by(rng.between(1, dimension), _ => {
      radius = size * (10.0).powi(-rng.below(2) * rng.below(16))
      List.filled_by(
        dimension,
        _ => radius * if is_whole { F64(rng.between(-1, 1)) } else { rng.normal() },
      )
    })
  })

  parts + [samples.diagonal(List.filled(dimension, 1e-14))]
}

test "the moves add up to the offset, and the direction shows that none could be smaller" (
  seed: u32,
) {
  var rng = random.new(seed)
  for _ in 0..10 {
    dimension = rng.between(1, 6)
    units = samples.units_within(edit rng, dimension, 90.0)
    parts = any_parts(edit rng, dimension).map(part => samples.rescaled(part, units))
    generators = parts.flat_map(part => part)
    var offset = List.filled(dimension, 0.0)
    for each in generators {
      vector.add_scaled(edit offset, each, F64(rng.between(-1, 1)))
    }

    split = search(parts, offset, _ => false) else continue

    gauge = split.upper()
    shares = split.shares()
    expect split.lower().is_near(gauge, 1e-14 * gauge)
    for k in 0..parts.size {
      expect length(shares[split.starts[k]..split.starts[k + 1]]) <= gauge * (1.0 + 1e-15)
    }

    errors = List.filled_by(dimension, i => 1e-14 * gauge * length(generators.map(each => each[i])))
    for i, x in offset {
      expect dot(generators.map(each => each[i]), shares).is_near(x, errors[i])
    }

    direction = split.direction() else panic("there's no direction")
    expect dot(direction, offset) + dot(direction.map(x => x.abs()), errors)
      >= split.lower() * parts.sum(part => reach(part, direction))
  }
}
