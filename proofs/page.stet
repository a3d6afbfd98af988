// Facts about a page's extents.

part of page

spec fn Page.is_next(self, kind: Header, from: Int, at: Int) -> Bool {
  from <= at
    and @lacks(kind, @site.first_unit + from, @site.first_unit + at)
    and (at == page_units or @header(@site.first_unit + at) == kind)
}

// A block or a hole lasts until a header of the other kind.
pub proof fn extent_runs_on(page: Page, from: Int, to: Int) {
  spec kind = page.header(from)

  require kind is not :absent and page.lacks(if kind is :hole { :block } else { :hole }, from, to)

  claim every unit: Int { not from <= unit < to or page.extent(unit) == kind }

  prove every unit in from..to { page.extent(unit) == page.header(from) }
}

// Blocks are freed last first, so a hole that grows is measured again.
pub proof fn one_more_free(
  first: Page,
  before: Page,
  after: Page,
  unit: Int,
  old_size: Int,
  size: Int,
) {
  require first.site == after.site and before.site == after.site and old_size <= size
  require before.header(unit) is :block
    and after.has_set(before, unit - after.site.first_unit, :hole)
  require every lower in first.site.first_unit..=unit {
    before.header(lower) == first.header(lower)
  }

  claim if before.bounds_new_holes(first, old_size) and after.bounds_hole(unit, size) {
    after.bounds_new_holes(first, size)
  }

  if before.bounds_new_holes(first, old_size) and after.bounds_hole(unit, size) {
    prove every other: Int {
      if first.header(other) is :block and after.header(other) is :hole {
        after.bounds_hole(other, size)
      }
    } by {
      if other != unit {
        prove other > unit and before.bounds_hole(other, old_size)
        prove not after.lacks(:block, after.site.first_unit, other)
        prove not after.lacks(:block, other, after.site.end())
      }
    }
  }
}
