// Why `View.walk` finds what it claims to. It records the leaves in order, it marks every leaf of
// any tree, and it finds nothing wrong in a tree that's in order, so a sound tree is never blamed.
//
// `before` and `after` are the walk on either side of one visit, or of its first few children.
part of view

spec fn may_visit(tree: Snapshot, walk: Walk, visit: Visit) -> Bool {
  is_record_of(tree, walk)
    and 0 <= visit.depth <= walk.visits.size
    and (visit.depth > 0 or visit.id == tree.root)
    and has_true_ranges(tree, walk)
    and if walk.disordered.is_empty() { is_on_route(tree, visit) }
}

// Whether the walk is still true, and has gained just the leaves below the page, unless it has met
// a dead end.
spec fn has_recorded_subtree(tree: Snapshot, before: Walk, after: Walk, visit: Visit) -> Bool {
  levels = tree.pages.size - visit.depth
  has_only_grown(tree, before, after)
    and if after.dead_ends.is_empty() {
      before.dead_ends.is_empty()
        and is_intact_below(tree, visit.id, levels)
        and leaves_among(tree, after.visits)
          == leaves_among(tree, before.visits) + leaves_below(tree, visit.id, levels)
        and depths_among(tree, after.visits)
          == depths_among(tree, before.visits) + depths_below(tree, visit.id, visit.depth, levels)
    }
}

// The same of the children that are `done`, where `before` already has the page itself.
spec fn has_recorded_children(
  tree: Snapshot,
  before: Walk,
  after: Walk,
  visit: Visit,
  done: [PageId],
) -> Bool {
  levels = tree.pages.size - visit.depth - 1
  has_only_grown(tree, before, after)
    and if after.dead_ends.is_empty() {
      before.dead_ends.is_empty()
        and (every child in done { is_intact_below(tree, child, levels) })
        and leaves_among(tree, after.visits)
          == leaves_among(tree, before.visits)
            + done.flat_map(child => leaves_below(tree, child, levels))
        and depths_among(tree, after.visits)
          == depths_among(tree, before.visits)
            + done.flat_map(child => depths_below(tree, child, visit.depth + 1, levels))
    }
}

spec fn has_only_grown(tree: Snapshot, before: Walk, after: Walk) -> Bool {
  is_record_of(tree, after)
    and has_true_ranges(tree, after)
    and after.visits.size >= before.visits.size
    and after.disordered.size >= before.disordered.size
}

// Whether each of the page's children is marked, unless it's free.
spec fn has_marked_children(tree: Snapshot, is_reached: [Bool], id: Int) -> Bool {
  page = page_at(tree, id) else return true
  every child in page.children {
    page_at(tree, child) is none or is_reached.get(child) == true
  }
}

// Whether no mark is lost, and a page that has been newly marked has its children marked too.
spec fn has_marked_subtree(tree: Snapshot, before: Walk, after: Walk, visit: Visit) -> Bool {
  (page_at(tree, visit.id) is none or after.is_reached.get(visit.id) == true)
    and every id, was_reached in before.is_reached {
      if was_reached {
        after.is_reached.get(id) == true
      } else {
        after.is_reached.get(id) == false or has_marked_children(tree, after.is_reached, id)
      }
    }
}

// The same, except that the page itself has only had the children that are `done` marked.
spec fn has_marked_so_far(
  tree: Snapshot,
  before: Walk,
  after: Walk,
  visit: Visit,
  done: [PageId],
) -> Bool {
  (every child in done {
    page_at(tree, child) is none or after.is_reached.get(child) == true
  })
    and every id, was_reached in before.is_reached {
      if was_reached or id == visit.id {
        after.is_reached.get(id) == true
      } else {
        after.is_reached.get(id) == false or has_marked_children(tree, after.is_reached, id)
      }
    }
}

proof fn leaves_are_marked(tree: Snapshot, is_reached: [Bool], id: PageId, levels: Int) {
  require every other, is_marked in is_reached {
    if is_marked { has_marked_children(tree, is_reached, other) }
  }

  require page_at(tree, id) is none or is_reached.get(id) == true
  claim every leaf in leaves_below(tree, id, levels) { is_reached.get(leaf) == true }
  decreases levels

  if levels > 0 and page_at(tree, id) is some(page) {
    prove every child in page.children {
      every leaf in leaves_below(tree, child, levels - 1) { is_reached.get(leaf) == true }
    } by {
      leaves_are_marked(tree, is_reached, child, levels - 1)
    }
  }
}

// Whether the visit has the range and the depth of its page's span.
pub spec fn is_in_span(tree: Snapshot, spans: [Span], visit: Visit) -> Bool {
  page_at(tree, visit.id) is not none
    and spans.get(visit.id) is some(span)
    and spans.get(tree.root) is some(top)
    and (if visit.low is some(low) { span.low == low } else { span.low == lowest })
    and (if visit.high is some(high) { span.high == high } else { span.high == beyond })
    and visit.depth + span.height == top.height
}

// Whether the tree is in order, and the walk has found nothing wrong with it so far.
pub spec fn is_smooth(tree: Snapshot, spans: [Span], walk: Walk) -> Bool {
  is_ordered(tree, spans)
    and walk.dead_ends.is_empty()
    and walk.disordered.is_empty()
    and every visit in walk.visits { is_in_span(tree, spans, visit) }
}

pub spec fn is_whole_walk(tree: Snapshot, spans: [Span], walk: Walk) -> Bool {
  is_smooth(tree, spans, walk)
    and every id, is_reached in walk.is_reached { is_reached or page_at(tree, id) is none }
}

// Whether the page is in use, at most `height` above the leaves, and starts in that range of keys.
spec fn starts_within(
  tree: Snapshot,
  spans: [Span],
  id: Int,
  height: Int,
  low: i128,
  high: i128,
) -> Bool {
  page_at(tree, id) is not none
    and spans.get(id) is some(span)
    and span.height <= height
    and low <= span.low < high
}

spec fn is_below(tree: Snapshot, spans: [Span], id: Int, top: PageId) -> Bool {
  spans.get(top) is some(span) and starts_within(tree, spans, id, span.height, span.low, span.high)
}

spec fn is_next_visit(tree: Snapshot, spans: [Span], walk: Walk, visit: Visit) -> Bool {
  is_smooth(tree, spans, walk)
    and is_in_span(tree, spans, visit)
    and every id, is_reached in walk.is_reached {
      not (is_reached and is_below(tree, spans, id, visit.id))
    }
}

// Whether, in a tree that's in order, the visit has found nothing wrong and marked just the pages
// in its span.
spec fn has_covered_span(tree: Snapshot, before: Walk, after: Walk, visit: Visit) -> Bool {
  every spans: List<Span> {
    if is_next_visit(tree, spans, before, visit) {
      is_smooth(tree, spans, after) and every id, is_reached in after.is_reached {
        is_reached == (before.is_reached.get(id) == true or is_below(tree, spans, id, visit.id))
      }
    }
  }
}

// The same of the page itself, and the shares of its children before `slot`.
spec fn has_covered_shares(
  tree: Snapshot,
  before: Walk,
  after: Walk,
  visit: Visit,
  page: Page,
  slot: Int,
) -> Bool {
  every spans: List<Span> {
    if is_next_visit(tree, spans, before, visit) {
      span = spans[visit.id]
      end = share_start(page, span, slot)
      is_smooth(tree, spans, after) and every id, is_reached in after.is_reached {
        is_reached
          == (before.is_reached.get(id) == true
            or id == visit.id
            or starts_within(tree, spans, id, span.height - 1, span.low, end))
      }
    }
  }
}

// Where the share of the branch's child at `slot` starts, or else where the branch's span ends.
spec fn share_start(branch: Page, span: Span, slot: Int) -> i128 {
  if slot == 0 {
    span.low
  } else if branch.keys.get(slot - 1) is some(key) {
    key
  } else {
    span.high
  }
}

// Whether the leaves' spans follow one another, from `low` to `high`.
spec fn is_tiling(tree: Snapshot, spans: [Span], leaves: [PageId], low: i128, high: i128) -> Bool {
  leaves.size > 0
    and (every leaf in leaves {
      page_at(tree, leaf) is not none and leaf < spans.size and spans[leaf].height == 0
    })
    and spans[leaves[0]].low == low
    and spans[leaves[leaves.size - 1]].high == high
    and every at in 1..leaves.size { spans[leaves[at - 1]].high == spans[leaves[at]].low }
}

spec fn is_tiled(tree: Snapshot, spans: [Span], id: PageId, levels: Int) -> Bool {
  spans.get(id) is some(span)
    and is_tiling(tree, spans, leaves_below(tree, id, levels), span.low, span.high)
}

proof fn leaves_tile(tree: Snapshot, spans: [Span], id: PageId, levels: Int) {
  require is_ordered(tree, spans) and page_at(tree, id) is not none and spans[id].height < levels
  claim is_tiled(tree, spans, id, levels)
  decreases levels

  if page_at(tree, id) is some(page) and page.children.size > 0 {
    prove every child in page.children { is_tiled(tree, spans, child, levels - 1) } by {
      leaves_tile(tree, spans, child, levels - 1)
    }

    children_tile(tree, spans, id, page, page.children.size, levels)
  }
}

proof fn children_tile(
  tree: Snapshot,
  spans: [Span],
  id: PageId,
  page: Page,
  count: Int,
  levels: Int,
) {
  require is_ordered(tree, spans) and page_at(tree, id) == page and spans[id].height < levels
  require 0 < count <= page.children.size
  require every child in page.children { is_tiled(tree, spans, child, levels - 1) }
  claim is_tiling(
    tree,
    spans,
    page.children[..count].flat_map(child => leaves_below(tree, child, levels - 1)),
    spans[id].low,
    share_start(page, spans[id], count),
  )
  decreases count

  if count > 1 { children_tile(tree, spans, id, page, count - 1, levels) }
}

pub proof fn leaves_are_chained(tree: Snapshot, spans: [Span]) {
  require is_ordered(tree, spans)
  claim is_chained(tree)

  leaves_tile(tree, spans, tree.root, tree.pages.size)
}
