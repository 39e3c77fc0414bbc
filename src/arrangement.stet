// Numbers the pieces' layers, and gives each its place in the mirrored layout.
import ./blend { Blend }
import ./mirror { mirror }
import ./style { Tier }
import ./terms { Bounds, LayerFile }

// One picture of the output. A stack has two, and any other piece has just an upper one.
pub data PlacedLayer {
  number: Int,
  piece: Size,  // the index of its piece
  tier: Tier,
  blend: Blend,
  bounds: Bounds,
  mirrored_x: Int,
  group: Int,         // the number of the first layer in its group
  over: Int? = none,  // the number of the effect that's under it
  is_pinned: Bool = false,
}

// A stack is mirrored as one box, and its effect comes first.
pub fn arrange(pieces: [LayerFile], together: u16?, canvas_width: Int) -> List<PlacedLayer> {
  claim are_lined_up(result) and are_spaced(result)
  claim every layer in result { not layer.is_pinned }
  claim every layer in result {
    layer.piece < pieces.size and layer.bounds == pieces[layer.piece].bounds
  }

  places = mirror(pieces.map(piece => piece.bounds), together, canvas_width)
  var layers = List<PlacedLayer>(), first_numbers = List<Int>()
  for i, piece in pieces {
    invariant first_numbers.size == i
    invariant every j, own in first_numbers {
      own <= layers.size and every earlier in first_numbers[..j] { earlier < own }
    }

    invariant every layer in layers {
      layer.piece < i
        and places[layer.piece].first < i
        and layer.group == first_numbers[places[layer.piece].first]
        and (layer.bounds, layer.mirrored_x) == (pieces[layer.piece].bounds, places[layer.piece].x)
    }

    number = layers.size + 1
    first_numbers.push(number)
    upper = PlacedLayer {
      number,
      piece: i,
      tier: :upper,
      blend: piece.style.top,
      bounds: piece.bounds,
      mirrored_x: places[i].x,
      group: first_numbers[places[i].first],
    }

    if piece.style.effect is some(effect) {
      layers.push(PlacedLayer { ..upper, tier: :lower, blend: effect })
      layers.push(PlacedLayer { ..upper, number: number + 1, over: number })
    } else {
      layers.push(upper)
    }
  }

  layers
}

// Whether the layers of each group keep their order and spacing.
pub spec fn are_spaced(layers: [PlacedLayer]) -> Bool {
  every a in layers {
    every b in layers {
      if a.group == b.group { a.mirrored_x - b.mirrored_x == a.bounds.x - b.bounds.x }
    }
  }
}

// Whether each upper layer comes just after its effect, and has the same box, mirrored or not.
pub spec fn are_lined_up(layers: [PlacedLayer]) -> Bool {
  every i, upper in layers {
    if upper.over is some(number) {
      i > 0 and number == i and upper.is_lined_up_with(layers[i - 1])
    }
  }
}

spec fn PlacedLayer.is_lined_up_with(self, other: PlacedLayer) -> Bool {
  @bounds == other.bounds
    and (@mirrored_x, @is_pinned, @group) == (other.mirrored_x, other.is_pinned, other.group)
}
