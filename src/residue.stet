// What was last in each pipe, and whether the next liquid can follow it.

// A change of liquid that needs no rinse. It says nothing about the opposite change.
pub data HarmlessChange { earlier: Int, later: Int }

pub type Residue =
  | clean
  // This liquid was let in, but isn't known to have come through. What was there may still be.
  | opened_to(Int)
  | left_by(Int)
  | unknown

pub type Residues {
  pub readonly by_place: List<Residue>,  // A vat's entry is never read.
  pub readonly harmless: Set<HarmlessChange>,
}

pub fn Residues.new(place_count: Size, at_first: Residue, harmless: [HarmlessChange]) -> Residues {
  Residues { by_place: List.filled(place_count, at_first), harmless: Set.of(harmless) }
}

// Whether any of these pipes has to be rinsed before it carries the liquid.
pub fn Residues.would_taint(self, pipes: [Size], liquid: Int) -> Bool {
  proved require every pipe in pipes { pipe < @by_place.size }
  claim result == not @suit(pipes, liquid)

  pipes.any(pipe => match @by_place[pipe] {
    :clean => false
    :opened_to(offered) => offered != liquid
    :left_by(earlier) =>
      earlier != liquid and not @harmless.has(HarmlessChange { earlier, later: liquid })
    :unknown => true
  })
}

pub fn Residues.set(edit self, pipes: [Size], residue: Residue) {
  proved require every pipe in pipes { pipe < @by_place.size }
  claim @by_place.size == old @by_place.size
  claim @follow(old self, pipes, residue)

  for pipe in pipes { @by_place[pipe] = residue }
}

// Notes that the liquid which these pipes were opened to has come through them.
pub fn Residues.note_delivery(edit self, pipes: [Size]) {
  proved require every pipe in pipes { pipe < @by_place.size }
  claim @by_place.size == old @by_place.size
  claim @have_delivered(old self, pipes)

  for pipe in pipes {
    if @by_place[pipe] is :opened_to(liquid) { @by_place[pipe] = :left_by(liquid) }
  }
}

// Says that each pipe is clean, was opened to this liquid, or last held it or one that it may
// follow.
pub spec fn Residues.suit(self, pipes: [Size], liquid: Int) -> Bool {
  every pipe in pipes {
    @by_place.get(pipe) is some(:clean)
      or @by_place.get(pipe) == :opened_to(liquid)
      or (@by_place.get(pipe) is some(:left_by(earlier))
        and (earlier == liquid or @harmless.has(HarmlessChange { earlier, later: liquid })))
  }
}

// Says that each pipe that needed a rinse for some liquid still does.
pub spec fn Residues.are_no_cleaner_than(self, before: Residues) -> Bool {
  every pipe: Size {
    every liquid: Int {
      if @suit([pipe], liquid) { before.suit([pipe], liquid) }
    }
  }
}

pub spec fn Residues.are_opened_to(self, pipes: [Size], liquid: Int) -> Bool {
  every pipe in pipes { @by_place.get(pipe) == :opened_to(liquid) }
}

// Says that each of these pipes that was opened to a liquid is now left by it, and that nothing
// else has changed.
pub spec fn Residues.have_delivered(self, before: Residues, pipes: [Size]) -> Bool {
  identical(@harmless, before.harmless)
    and @by_place.size == before.by_place.size
    and every place, now in @by_place {
      was = before.by_place[place]
      if pipes.has(place) and was is :opened_to(liquid) {
        now == :left_by(liquid)
      } else {
        now == was
      }
    }
}

// Says that these pipes now have this residue, and that nothing else has changed.
pub spec fn Residues.follow(self, before: Residues, pipes: [Size], residue: Residue) -> Bool {
  identical(@harmless, before.harmless)
    and @by_place.size == before.by_place.size
    and every place, now in @by_place {
      now == if pipes.has(place) { residue } else { before.by_place[place] }
    }
}
