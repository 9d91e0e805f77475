// Generator sets for tests.
import ./operation { GeneratorSet }
import ./triplet

// Reads triplets that have spaces between them.
pub fn set_of(generators: Str, centering: Str = "") -> GeneratorSet {
  GeneratorSet {
    generators: generators.words().map(text => triplet.parse_operation(text) else panic("{text}")),
    centering: centering.words().map(text => triplet.parse_translation(text) else panic("{text}")),
  }
}

pub const face_centered = "0,1/2,1/2 1/2,0,1/2 1/2,1/2,0"
