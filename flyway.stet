// A store of bird journeys, for a C program that receives the fixes and draws the maps.

import ./src/fix { Fix, in_order }

// A panic would abort the C program.
must only panic explicitly

// The fix at this index of an upload isn't valid.
pub data InvalidFix { index: Size }

// The fixes of any number of birds, each under a number that the caller chooses.
pub type Store { birds: Map<Int, List<Fix>> }

// Makes an empty store.
export fn Store.new() -> Store { Store { birds: Map() } }

// Every fix that has been added for a bird, in the order of upload.
spec fn Store.uploaded(self, bird: Int) -> [Fix] { @birds.get(bird) else [] }

// Adds a burst of fixes, which may be late, out of order or sent before. If any of them isn't
// valid, none is added.
export fn Store.add(edit self, bird: Int, fixes: [Fix]) fails InvalidFix {
  claim fails == fixes.any(fix => not fix.is_valid())
  claim if fails { identical(self, old self) }
  claim if succeeds { @uploaded(bird) == (old self).uploaded(bird) + fixes }
  claim every other: Int {
    other == bird or @uploaded(other) == (old self).uploaded(other)
  }

  if fixes.find_where(fix => not fix.is_valid()) is some(index) { fail InvalidFix { index } }
  if fixes.is_empty() { return }
  @birds.get_or_insert(bird, []).extend(fixes)
}

// Lists the birds that have fixes, lowest number first.
export fn Store.birds(self) -> List<Int> { @birds.keys().sorted() }

// Returns each fix that was added for a bird, once, in time order.
export fn Store.fixes(self, bird: Int) -> List<Fix> {
  claim every fix in @uploaded(bird) { result.has(fix) }
  claim every fix in result { @uploaded(bird).has(fix) }

  in_order(@birds.get(bird) else return [])
}
