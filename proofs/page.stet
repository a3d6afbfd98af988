// Facts about a page's extents.

part of page

spec fn Page.is_next(self, kind: Header, from: Int, at: Int) -> Bool {
  from <= at
    and @lacks(kind, @site.first_unit + from, @site.first_unit + at)
    and (at == page_units or @header(@site.first_unit + at) == kind)
}

// A block or a hole lasts until a header of the other kind.
pub proof fn extent_runs_on(page: Page, from: Int, to: Int) {
  spec kind = page.header(from)

  require kind is not :absent and page.lacks(if kind is :hole { :block } else { :hole }, from, to)

  claim every unit: Int { not from <= unit < to or page.extent(unit) == kind }

  prove every unit in from..to { page.extent(unit) == page.header(from) }
}
