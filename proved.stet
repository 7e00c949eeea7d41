// The rules that compare several calls.

import ./flyway { Store }
import ./src/fix { Fix, in_order }

spec fn same_fixes(a: [Fix], b: [Fix]) -> Bool {
  a.all(fix => b.has(fix)) and b.all(fix => a.has(fix))
}

// **Any upload order.** Two stores that were given the same fixes for a bird report the same
// stopovers, however those fixes were ordered, split up or repeated, and whatever was asked before.
pub fn stopovers_agree(edit a: Store, edit b: Store, bird: Int) -> Bool {
  proved require a.settings == b.settings and same_fixes(a.uploaded(bird), b.uploaded(bird))
  claim result

  proof order_is_forgotten(a.uploaded(bird), b.uploaded(bird))
  a.stopovers(bird) == b.stopovers(bird)
}

proof fn order_is_forgotten(a: [Fix], b: [Fix]) {
  require same_fixes(a, b)
  claim in_order(a) == in_order(b)

  same_members_sorted(in_order(a), in_order(b), (x, y) => x < y)
}
