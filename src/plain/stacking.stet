// The plain `--stack`, a pixel at a time. It starts from the recovery without that option. Paint in
// both layers comes from the command's own search, so that's no part of what this checks.
import /src/blend { Blend }
import /src/pairing { find_pairing }
import /src/pixel { Level, Pixel, distance, squared_distance }
import /src/png/encoder { encode }
import /src/rules { Look }
import /src/style { Coat, Effect, Style }
import /src/terms { Limits, Rendering, Trial }
import ./layer { Layer, propose }
import ./recovery { recover }
import ./rendering { render }
import ./copies { Copies }

// A pixel's paint, or none if it's mismatched, and its error.
data Choice { coat: Coat?, error: Int }

// One stack's choice for each pixel of a piece.
data Attempt { trial: Trial, choices: List<Choice> }

pub fn render_with_stacks(copies: Copies, limits: Limits, blends: [Blend]) -> Rendering {
  require blends.size > 0

  var recovery = recover(copies, limits, blends)
  var winners = List<(Size, Style, List<u8>)>()
  for i, edit layer in recovery.layers {
    attempts = attempts_at(copies, layer, blends, limits.tolerance)
    layer.trials.append(attempts.map(attempt => attempt.trial))
    best = layer.trials.min_by(trial => trial.squared_error)
    winner = attempts.first_where(attempt => attempt.trial == best) else continue

    coats = winner.choices.map(choice => choice.coat)
    layer.paints = coats.map(coat => coat?.lower)
    winners.push((i, winner.trial.style, encode(layer.cut_out(copies.width).picture)))
    layer.paints = coats.map(coat => coat?.upper)
    for n, spot in layer.spots {
      recovery.marks[spot] = if coats[n] is none { :mismatched } else { :recovered }
    }
  }

  var rendering = render(copies.width, copies.height, recovery)
  for (i, style, png) in winners {
    rendering.layers[i].style = style
    rendering.layers[i].lower_png = png
  }

  rendering
}

// The stacks that are tried on this piece, and aren't dropped.
fn attempts_at(copies: Copies, layer: Layer, blends: [Blend], tolerance: Level) -> List<Attempt> {
  var attempts = List<Attempt>()
  if layer.mismatch_count() == 0 { return attempts }
  for style in Style.all {
    effect = style.effect else continue
    if layer.blend != :normal and layer.blend != effect { continue }
    if not (blends.has(:normal) and blends.has(effect)) { continue }

    (effects, normals) =
      (propose(copies, layer.spots, effect), propose(copies, layer.spots, :normal))
    choices = List.filled_by(layer.spots.size, n => {
      looks = copies.pairs.map(pair => Look {
        flat: pair.flat.pixels[layer.spots[n]],
        background: pair.background.pixels[layer.spots[n]],
      })

      choose(looks, effect, effects[n], normals[n], tolerance)
    })

    if choices.count(choice => choice.coat is none) < layer.mismatch_count() {
      trial = Trial { style, squared_error: choices.sum(choice => choice.error) }
      attempts.push(Attempt { trial, choices })
    }
  }

  attempts
}

fn choose(looks: [Look], effect: Effect, lower: Pixel, upper: Pixel, tolerance: Level) -> Choice {
  var coats: List<Coat> = [Coat { lower }, Coat { upper }]
  are_exact =
    coats.map(coat => looks.all(look => distance(laid(effect, coat, look), look.flat) == 0))
  are_alike = looks.all(a => looks.all(b => distance(a.flat, b.flat) <= tolerance))
  if are_alike or are_exact == [false, true] { coats.reverse() }
  if find_pairing(looks, effect, tolerance) is some(both) { coats.push(both.coat) }

  errors =
    coats.map(coat => looks.sum(look => Int(squared_distance(laid(effect, coat, look), look.flat))))
  for i, coat in coats {
    if looks.all(look => distance(laid(effect, coat, look), look.flat) <= tolerance) {
      return Choice { coat, error: errors[i] }
    }
  }

  Choice { coat: none, error: min(errors[0], errors[1]) }
}

fn laid(effect: Effect, coat: Coat, look: Look) -> Pixel {
  Blend.normal.flatten(coat.upper, effect.flatten(coat.lower, look.background))
}
