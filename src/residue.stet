// What was last in each pipe, and whether the next liquid can follow it.

// A change of liquid that needs no rinse. It says nothing about the opposite change.
pub data HarmlessChange { earlier: Int, later: Int }

pub type Residue = clean | left_by(Int) | unknown

pub type Residues {
  pub readonly by_place: List<Residue>,  // A vat's entry is never read.
  harmless: Set<HarmlessChange>,
}

pub fn Residues.new(place_count: Size, at_first: Residue, harmless: [HarmlessChange]) -> Residues {
  Residues { by_place: List.filled(place_count, at_first), harmless: Set.of(harmless) }
}

// Whether any of these pipes has to be rinsed before it carries the liquid.
pub fn Residues.would_taint(self, pipes: [Size], liquid: Int) -> Bool {
  proved require every pipe in pipes { pipe < @by_place.size }

  pipes.any(pipe => match @by_place[pipe] {
    :clean => false
    :left_by(earlier) =>
      earlier != liquid and not @harmless.has(HarmlessChange { earlier, later: liquid })
    :unknown => true
  })
}

pub fn Residues.set(edit self, pipes: [Size], residue: Residue) {
  proved require every pipe in pipes { pipe < @by_place.size }
  claim @by_place.size == old @by_place.size

  for pipe in pipes { @by_place[pipe] = residue }
}
