// Pairs pages into sheets.

pub module

import ./pages { Page }

// In the open book, a sheet's front is on the right, and its back turns to the left. Only a back
// is ever blank.
pub data Sheet { front: Page, back: Page? = none }

pub fn Sheet.is_foldout(self) -> Bool { @front.is_foldout }

pub fn Sheet.has_color(self) -> Bool {
  claim result == pages_on(self).any(page => page.is_color)

  @front.is_color or (@back is some(back) and back.is_color)
}

fn can_share_sheet(front: Page, back: Page) -> Bool {
  not (front.is_foldout or back.is_foldout or back.starts_chapter)
}

// Lays the pages out on both sides of each sheet, leaving a back blank where the next page can't
// go there. A one-sided copy has every back blank.
pub fn impose(pages: [Page], one_sided: Bool = false) -> List<Sheet> {
  claim pages_in(result) == pages
  claim every sheet in result { is_laid_out_well(sheet) }
  claim if one_sided { has_every_back_blank(result) } else { has_no_needless_blank(result) }

  var sheets = List<Sheet>(), at = 0
  while at < pages.size {
    // The sheets so far hold just the pages so far.
    invariant 0 <= at <= pages.size and pages_in(sheets) == pages[..at]
    invariant if not one_sided and at < pages.size and sheets.size > 0 {
      may_come_before(sheets[sheets.size - 1], pages[at])
    }

    front = pages[at]
    if not one_sided and pages.get(at + 1) is some(back) and can_share_sheet(front, back) {
      sheets.push(Sheet { front, back })
      at += 2
    } else {
      sheets.push(Sheet { front })
      at += 1
    }
  }

  sheets
}

pub spec fn pages_on(sheet: Sheet) -> [Page] {
  if sheet.back is some(back) { [sheet.front, back] } else { [sheet.front] }
}

// What a reader sees on leafing through these sheets.
pub spec fn pages_in(sheets: [Sheet]) -> [Page] { sheets.flat_map(sheet => pages_on(sheet)) }

// No chapter opens on the left, and a foldout is alone on its sheet.
pub spec fn is_laid_out_well(sheet: Sheet) -> Bool {
  if sheet.back is some(back) {
    not back.starts_chapter and every page in pages_on(sheet) { not page.is_foldout }
  } else {
    true
  }
}

pub spec fn has_every_back_blank(sheets: [Sheet]) -> Bool {
  every sheet in sheets { sheet.back is none }
}

// Apart from the book's last side, a blank is there only for a chapter or a foldout.
pub spec fn has_no_needless_blank(sheets: [Sheet]) -> Bool {
  every i in 1..sheets.size { may_come_before(sheets[i - 1], sheets[i].front) }
}

spec fn may_come_before(sheet: Sheet, next: Page) -> Bool {
  sheet.back is not none or sheet.front.is_foldout or next.is_foldout or next.starts_chapter
}
