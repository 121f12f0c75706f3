// Mistakes that students make in deletion, to plant on request. Each one spoils a finished plan, so
// the deletion itself has no code for them.
import ./btree { Page, PageId }
import ./deletion { Step }

pub table Mistake | text: Str {
  short_copy      | "a merge of two leaves copies one key too few"
  stale_cursor    | "a borrow or a merge leaves the cursors where they were"
  stale_separator | "a borrow doesn't update the parent's separator"
  stale_link      | "a merged leaf still links to the freed one"
  no_refill       | "a page that's short of keys is left that way"
}

pub fn plant(edit steps: List<Step>, mistake: Mistake) {
  match mistake {
    :short_copy => spoil_merged_leaf(edit steps, (edit leaf, _) => { _ = leaf.keys.pop() })
    :stale_link => spoil_merged_leaf(edit steps, (edit leaf, freed) => { leaf.next = freed })
    :stale_cursor => for edit step in steps {
      if step.action is not :remove(_) { step.cursors.clear() }
    }
    :stale_separator => for edit step in steps {
      if step.action is :borrow(borrower, lender, _) {
        step.pages.retain(page => page.id == borrower or page.id == lender)
      }
    }
    :no_refill => steps.truncate(1)
  }
}

fn spoil_merged_leaf(edit steps: [Step], spoil: fn(edit Page, PageId)) {
  for edit step in steps {
    :merge(_, freed) = step.action else continue
    for edit page in step.pages {
      if page.is_leaf() { spoil(edit page, freed) }
    }
  }
}
