// What a recovery is asked for, and the terms in which it answers.
import ./blend { Blend }
import ./pixel { Level }

pub data Limits {
  tolerance: Level,     // the most levels by which a recovered pixel may miss a copy
  min_contrast: Level,  // backgrounds are too alike unless they differ by this much in a channel
}

pub type Mark =
  | clear       // recovered as transparent
  | recovered   // recovered in a layer
  | unknown     // the backgrounds are too alike
  | mismatched  // the best fit doesn't reproduce the copies

// A style's error on a piece, summed over each channel of each pixel of each copy.
pub data Trial { blend: Blend, squared_error: Int }
